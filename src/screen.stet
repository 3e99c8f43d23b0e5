// Stands between a feed's reader and whatever maps its events. It follows each item of a checked
// list, and writes the report's line for one that's set aside.
import json
import ./event { Event }
import ./mapping { Check, Mapping }
import ./value { Value }

// What to do with an event.
pub type Step =
  | pass                // map it
  | judge(check: Size)  // it closes a checked item, so test the requirements and call `finish`

// The checked item that's being read.
type Item { check: Size, id: Value = :missing }

pub type Screen {
  mapping: read Mapping,
  counts: List<Size>,  // how many items each check has seen
  item: Item? = none,
  pub readonly has_rejects: Bool = false,
}

pub fn Screen.new(mapping: Mapping) -> Screen {
  Screen { mapping, counts: List.filled(mapping.checks.size, 0) }
}

pub fn Screen.admit(edit self, event: Event) -> Step {
  edit item = @item else {
    if event is :open(list) and @mapping.check_of(list) is some(check) { @item = Item { check } }
    return :pass
  }

  check = @mapping.checks[item.check]
  if event is :value(field, value) and check.id?.field == field { item.id = value }
  if event is :close(list) and list == @mapping.list_of(check) { :judge(item.check) } else { :pass }
}

// Takes the requirements that the item didn't meet, and returns its line if it's set aside.
pub fn Screen.finish(edit self, unmet: [Size]) -> Text? {
  item = @item.take() else panic("only an item that's open is judged")
  @counts[item.check] += 1
  if unmet.is_empty() { return none }

  @has_rejects = true
  check = @mapping.checks[item.check]
  list = json.quote(@mapping.schema.fields[@mapping.list_of(check)].path)
  reasons = unmet.map(index => json.quote(check.requirements[index].reason)).join(",")
  "\{\"list\":{list},\"item\":{@counts[item.check]},\"id\":{item.id.json()},"
    + "\"field\":null,\"reasons\":[{reasons}]}\n"
}
