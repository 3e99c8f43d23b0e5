// Reads a feed in whichever format its mapping declares.
import ./event { Event }
import ./input { FeedError, Input }
import ./json_feed
import ./schema { Format }
import ./selection { Selection }
import ./xml { Xml }
import ./xml_feed

pub type Reader = json(Input) | xml(Xml, root_name: Text)

pub fn Reader.new(format: Format) -> Reader {
  match format {
    :json => :json(Input.new())
    :xml(root_name) => :xml(Xml.new(Input.new()), root_name)
  }
}

pub fn Reader.read<E>(edit self, take wanted: Selection, emit: fn(Event) fails E) {
  var selection = wanted
  match edit self {
    :json(input) => json_feed.read(edit input, edit selection, emit)
    :xml(xml, root_name) => xml_feed.read(edit xml, edit selection, root_name, emit)
  }
}

// Returns an error at the position that's been reached.
pub fn Reader.error(self, message: Str) -> FeedError {
  match self {
    :json(input) => input.error(message)
    :xml(xml, _) => xml.input.error(message)
  }
}
