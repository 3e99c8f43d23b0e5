import ./schema { FieldId }
import ./value { Value }

// What a feed's reader reports, whatever its format. `open` and `close` surround one item of a
// list, and a whole feed is one item of `schema.document`. A missing field has no event.
pub type Event = open(list: FieldId) | value(FieldId, Value) | close(list: FieldId)
