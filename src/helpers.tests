import ./event { Event }
import ./input { Source }
import ./schema { Schema }

// Gives out a feed `chunk_size` bytes at a time.
pub data Chunks { bytes: List<u8>, chunk_size: Size, at: Size = 0 }

pub Chunks is Source {
  fn next_chunk(edit self) -> Source.next_chunk {
    if @at == @bytes.size { return :end }
    chunk = copy @bytes[@at..].first_items(@chunk_size)
    @at += chunk.size
    :chunk(chunk)
  }
}

// Shows events as in `( sku="a" )`.
pub fn show_event(declared: Schema, event: Event) -> Text {
  match event {
    :open(_) => "("
    :value(field, value) => "{declared.fields[field].path}={value.json()}"
    :close(_) => ")"
    :misfit(_, message) => "[{message}]"
  }
}
