// Converts the feed that `Source` gives, and passes the output to `send`. Each item that's set
// aside gets a line, which is passed to `report`, and the result says whether there was any.
import ./compiler
import ./event { OutOfOrder }
import ./feed { Reader }
import ./machine { Machine }
import ./mapping { Mapping }
import ./screen { Screen, TooFewKept }
import ./selection { Selection }
import ./whole { Document }
import ./writer { Layout, Writer }

pub fn streaming<E>(
  mapping: Mapping,
  layout: Layout,
  send: fn([u8]) fails E,
  report: fn([u8]) fails E,
) -> Bool {
  schema = mapping.schema
  program = compiler.compile(mapping)
  var reader = Reader.new(schema.format), machine = Machine.new(mapping, program, layout)
  var screen = Screen.new(mapping)
  {
    reader.read(Selection.new(mapping), event => match screen.admit(event) {
      :pass => machine.handle(schema, program, event, send)
      :judge(_) => {
        machine.handle(schema, program, event, send)
        if screen.finish(machine.unmet) is some(line) { report(line) }
      }
      :discard(list) => machine.discard(schema, list)
      :ignore => {}
      :report(line) => report(line)
    }) catch OutOfOrder(order) {
      fail reader.error(order.message(schema))
    }
  } catch TooFewKept(e) {
    fail reader.error(e.message)
  }

  screen.has_rejects()
}

// This takes the feed's fields in any order, except within a checked item.
pub fn in_memory<E>(
  mapping: Mapping,
  layout: Layout,
  send: fn([u8]) fails E,
  report: fn([u8]) fails E,
) -> Bool {
  var reader = Reader.new(mapping.schema.format), document = Document.new()
  var screen = Screen.new(mapping)
  reader.read(Selection.new(mapping), event => match screen.admit(event) {
    :pass => document.add(event)
    :judge(index) => {
      check = mapping.checks[index]
      line = screen.finish(whole.unmet(mapping, document, check)) else return document.add(event)
      document.discard(mapping.list_of(check))
      report(line)
    }
    :discard(list) => document.discard(list)
    :ignore => {}
    :report(line) => report(line)
  }) catch TooFewKept(e) {
    fail reader.error(e.message)
  }

  var writer = Writer.new(layout)
  whole.write(mapping, document, edit writer)
  writer.flush(send)
  screen.has_rejects()
}
