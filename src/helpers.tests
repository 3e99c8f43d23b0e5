import ./event { Event }
import ./feed { Reader }
import ./input { FeedError, Source }
import ./mapping { Mapping }
import ./schema { Schema }
import ./selection { Selection }

// Gives out a feed `chunk_size` bytes at a time.
pub data Chunks { bytes: List<u8>, chunk_size: Size, at: Size = 0 }

pub Chunks is Source {
  fn next_chunk(edit self) -> Source.next_chunk {
    if @at == @bytes.size { return :end }
    chunk = copy @bytes[@at..].first_items(@chunk_size)
    @at += chunk.size
    :chunk(chunk)
  }
}

// What a reader reported, why it stopped if it refused the feed, and the state that it was left in.
pub data Reading { events: List<Text>, refusal: FeedError?, reader: Reader }

// Reads a feed in whichever format the mapping declares.
pub fn read_feed(parsed: Mapping, feed: [u8], chunk_size: Size = 5) -> Reading {
  var reader = Reader.new(parsed.schema.format), events = List<Text>(), refusal: FeedError? = none
  with Source = Chunks { bytes: feed, chunk_size } {
    reader.read(
      Selection.new(parsed),
      event => events.push(show_event(parsed.schema, event)),
    ) catch FeedError(e) {
      refusal = e
    }
  }

  Reading { events, refusal, reader }
}

// Shows the events, as in `( sku="a" )`, or else the refusal, as in `1:7: expected a value`.
pub fn Reading.text(self) -> Text {
  error = @refusal else return @events.join(" ")
  "{error.line}:{error.column}: {error.message}"
}

pub fn Reading.first_misfit(self) -> Text? { @events.first_where(event => event.starts_with("[")) }

fn show_event(declared: Schema, event: Event) -> Text {
  match event {
    :open(_) => "("
    :value(field, value) => "{declared.fields[field].path}={value.json()}"
    :close(_) => ")"
    :misfit(_, message) => "[{message}]"
  }
}
