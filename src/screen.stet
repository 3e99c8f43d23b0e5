// Stands between a feed's reader and whatever maps its events. It follows each item of a checked
// list, and writes the report's line for one that's set aside.
import json
import ./event { Event }
import ./mapping { Mapping }
import ./number { Number }
import ./schema
import ./value { Value }

// What to do with an event.
pub type Step =
  | pass                // map it
  | judge(check: Size)  // it closes a checked item, so test the requirements and call `finish`

// A checked list has lost too much for its feed to be trusted.
pub data TooFewKept { message: Text }

// How many of a list's items have been judged each way.
data Tally { kept: Size = 0, set_aside: Size = 0 }

// The checked item that's being read.
type Item { check: Size, id: Value = :missing }

pub type Screen {
  mapping: read Mapping,
  tallies: List<Tally>,  // for each check
  item: Item? = none,
}

pub fn Screen.new(mapping: Mapping) -> Screen {
  Screen { mapping, tallies: List.filled(mapping.checks.size, Tally {}) }
}

pub fn Screen.has_rejects(self) -> Bool { @tallies.any(tally => tally.set_aside > 0) }

pub fn Screen.admit(edit self, event: Event) -> Step {
  edit item = @item else {
    if event is :open(list) and @mapping.check_of(list) is some(check) { @item = Item { check } }

    // This comes before the output's last bracket, and at the same place with `--whole`.
    if event is :close(list) and list == schema.document { @expect_enough_kept() }
    return :pass
  }

  check = @mapping.checks[item.check]
  if event is :value(field, value) and check.id?.field == field { item.id = value }
  if event is :close(list) and list == @mapping.list_of(check) { :judge(item.check) } else { :pass }
}

// Takes the requirements that the item didn't meet, and returns its line if it's set aside.
pub fn Screen.finish(edit self, unmet: [Size]) -> Text? {
  item = @item.take() else panic("only an item that's open is judged")
  edit tally = @tallies[item.check]
  if unmet.is_empty() {
    tally.kept += 1
    return none
  }

  tally.set_aside += 1
  check = @mapping.checks[item.check]
  list = json.quote(@mapping.schema.fields[@mapping.list_of(check)].path)
  reasons = unmet.map(index => json.quote(check.requirements[index].reason)).join(",")
  "\{\"list\":{list},\"item\":{tally.total()},\"id\":{item.id.json()},"
    + "\"field\":null,\"reasons\":[{reasons}]}\n"
}

fn Tally.total(self) -> Size { @kept + @set_aside }

fn Tally.is_enough(self, allowed_percent: Number?) -> Bool {
  if @kept == 0 { return false }
  (allowed_percent else return true).is_at_least(100 * @set_aside, @total())
}

fn Screen.expect_enough_kept(self) {
  for index, check in @mapping.checks {
    tally = @tallies[index]
    if tally.is_enough(check.allowed_percent) { continue }

    path = @mapping.schema.fields[@mapping.list_of(check)].path
    share = "{tally.set_aside.with_commas()} of {tally.total().with_commas()} set aside"
    fail TooFewKept {
      message: if tally.total() == 0 {
        "{path} is empty or missing"
      } else if tally.kept > 0 and check.allowed_percent is some(percent) {
        "{path} has {share}, which is more than {percent.text()}%"
      } else {
        "{path} keeps no item, with {share}"
      },
    }
  }
}
