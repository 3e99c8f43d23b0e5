import ./schema { FieldId, Point, Schema }
import ./value { Value }

// What a feed's reader reports, whatever its format. `open` and `close` surround one item of a
// list, and a whole feed is one item of `schema.document`. A missing field has no event.
pub type Event =
  | open(list: FieldId)
  | value(FieldId, Value)
  | close(list: FieldId)
  | misfit(FieldId, message: Text)  // a field of a checked item can't be read as it's declared

// Returns the event's field, and where the event belongs on the timeline.
pub inline fn Event.place(self, declared: Schema) -> (FieldId, Point) {
  match self {
    :open(list) => (list, declared.opening(list))
    :value(field, _) | :misfit(field, _) => (field, declared.fields[field].first)
    :close(list) => (list, declared.closing(list))
  }
}

// `late` is declared before `after`, but came after it.
pub data OutOfOrder { late: FieldId, after: FieldId }

pub fn OutOfOrder.message(self, declared: Schema) -> Text {
  (late, after) = (declared.fields[@late], declared.fields[@after])
  "{late.path} is declared before {after.path}, but comes after it"
}
