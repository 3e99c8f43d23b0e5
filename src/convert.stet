// Converts the feed that `Source` gives, and passes the output to `send`.
import ./compiler
import ./feed { Reader }
import ./machine { Machine, OutOfOrder }
import ./mapping { Mapping }
import ./selection { Selection }
import ./whole { Document }
import ./writer { Layout, Writer }

pub fn streaming<E>(mapping: Mapping, layout: Layout, send: fn([u8]) fails E) {
  schema = mapping.schema
  program = compiler.compile(mapping)
  var reader = Reader.new(schema.format), machine = Machine.new(mapping, program, layout)
  reader.read(Selection.new(mapping), event => {
    machine.handle(schema, program, event, send)
  }) catch OutOfOrder(order) {
    (late, after) = (schema.fields[order.late], schema.fields[order.after])
    fail reader.error("{late.path} is declared before {after.path}, but comes after it")
  }
}

// This takes the feed's fields in any order.
pub fn in_memory<E>(mapping: Mapping, layout: Layout, send: fn([u8]) fails E) {
  var reader = Reader.new(mapping.schema.format), document = Document.new()
  reader.read(Selection.new(mapping), event => document.add(event))

  var writer = Writer.new(layout)
  whole.write(mapping, document, edit writer)
  writer.flush(send)
}
