// Converts the feed that `Source` gives, and passes the output to `send`.
import ./input { Input }
import ./json_feed
import ./mapping { Mapping }
import ./selection { Selection }
import ./whole { Document }
import ./writer { Layout, Writer }

pub fn in_memory<E>(mapping: Mapping, layout: Layout, send: fn([u8]) fails E) {
  var input = Input.new(), selection = Selection.new(mapping), document = Document.new()
  json_feed.read(edit input, edit selection, event => document.add(event))

  var writer = Writer.new(layout)
  whole.write(mapping, document, edit writer)
  writer.flush(send)
}
