// Converts the feed that `Source` gives, and passes the output to `send`.
import ./compiler
import ./input { Input }
import ./json_feed
import ./machine { Machine, OutOfOrder }
import ./mapping { Mapping }
import ./selection { Selection }
import ./whole { Document }
import ./writer { Layout, Writer }

pub fn streaming<E>(mapping: Mapping, layout: Layout, send: fn([u8]) fails E) {
  program = compiler.compile(mapping)
  var input = Input.new(), selection = Selection.new(mapping)
  var machine = Machine.new(mapping, program, layout)
  json_feed.read(
    edit input,
    edit selection,
    event => machine.handle(mapping.schema, program, event, send),
  ) catch OutOfOrder(order) {
    (late, after) =
      (mapping.schema.fields[order.late].path, mapping.schema.fields[order.after].path)
    fail input.error("{late} is declared before {after}, but comes after it")
  }
}

// This takes the feed's fields in any order.
pub fn in_memory<E>(mapping: Mapping, layout: Layout, send: fn([u8]) fails E) {
  var input = Input.new(), selection = Selection.new(mapping), document = Document.new()
  json_feed.read(edit input, edit selection, event => document.add(event))

  var writer = Writer.new(layout)
  whole.write(mapping, document, edit writer)
  writer.flush(send)
}
