// Stands between a feed's reader and whatever maps its events. It follows each item of a checked
// list, and writes the report's line for one that's set aside.
import json
import ./event { Event, OutOfOrder }
import ./mapping { Mapping }
import ./number { Number }
import ./schema { FieldId, Point, Schema }
import ./value { Value }

// What to do with an event.
pub type Step =
  | pass                    // map it
  | judge(check: Size)      // it closes a checked item, so test the requirements and call `finish`
  | discard(list: FieldId)  // it makes the item unreadable, so forget what's been mapped of that
  | ignore                  // it's in an unreadable item
  | report(line: Text)      // it closes an unreadable item

// A checked list has lost too much for its feed to be trusted.
pub data TooFewKept { message: Text }

// How many of a list's items have been judged each way.
data Tally { kept: Size = 0, set_aside: Size = 0 }

// What makes an item unreadable.
data Problem { field: FieldId, message: Text }

// The checked item that's being read.
type Item {
  check: Size,
  id: Value = :missing,
  problem: Problem? = none,  // the first
  next: Point,               // the earliest point that it may still reach
  latest: FieldId,
}

pub type Screen {
  mapping: read Mapping,
  tallies: List<Tally>,  // for each check
  item: Item? = none,
}
  claim @tallies.size == @mapping.checks.size
  claim every method { identical(@mapping, old @mapping) }

// Whether one item has been added to this check's tally, as kept or as set aside, and that's all.
spec fn counts_one(before: [Tally], after: [Tally], check: Int, is_kept: Bool) -> Bool {
  after.size == before.size and every index, tally in after {
    tally.kept == before[index].kept + (if index == check and is_kept { 1 } else { 0 })
      and tally.set_aside
        == before[index].set_aside + (if index == check and not is_kept { 1 } else { 0 })
  }
}

// Whether a list has kept an item, and at most the allowed share of its items are set aside.
spec fn is_acceptable(tally: Tally, allowed_percent: Number?) -> Bool {
  tally.kept > 0
    and if allowed_percent is some(percent) {
      percent.reaches(100 * tally.set_aside, tally.kept + tally.set_aside)
    } else {
      true
    }
}

spec fn Screen.has_kept_enough(self) -> Bool {
  every index, tally in @tallies {
    @mapping.checks.get(index) is some(check) and is_acceptable(tally, check.allowed_percent)
  }
}

pub fn Screen.new(mapping: Mapping) -> Screen {
  Screen { mapping, tallies: List.filled(mapping.checks.size, Tally {}) }
}

pub fn Screen.has_rejects(self) -> Bool { @tallies.any(tally => tally.set_aside > 0) }

// A mapping with no checks doesn't pay for a call.
pub inline fn Screen.admit(edit self, event: Event) -> Step {
  // The end of the feed gets through exactly if every checked list has kept enough.
  claim if old @item is none and event is :close(list) and list == schema.document {
    succeeds == (old self).has_kept_enough()
  }

  if @tallies.is_empty() { :pass } else { @step(event) }
}

fn Screen.step(edit self, event: Event) -> Step {
  // Once an item has a problem, nothing more of it is mapped, and it's reported when it closes.
  claim if old @item is some(open) and open.problem is not none {
    succeeds
      and if event is :close(list) and list == @mapping.list_of(@mapping.checks[open.check]) {
        result is :report(_)
          and @item is none
          and counts_one(old @tallies, @tallies, open.check, false)
      } else {
        result is :ignore
          and @item is some(still)
          and still.check == open.check
          and still.problem == open.problem
      }
  }

  // A misfit is a problem.
  claim if old @item is not none and event is :misfit(_, _) {
    succeeds
      and result is :discard(_) | :ignore
      and @item is some(open)
      and open.problem is not none
  }

  claim if succeeds and result is not :report(_) { @tallies == old @tallies }

  edit item = @item else {
    if event is :open(list) and @mapping.check_of(list) is some(check) {
      @item = Item { check, next: @mapping.schema.opening(list) + 1, latest: list }
    }

    // This comes before the output's last bracket, and at the same place with `--whole`.
    if event is :close(list) and list == schema.document { @expect_enough_kept() }
    return :pass
  }

  check = @mapping.checks[item.check]
  list = @mapping.list_of(check)

  // A reader only reports a field's first value.
  if event is :value(field, value) and check.id?.field == field { item.id = value }
  if event is :close(closed) and closed == list {
    problem = item.problem.take() else return :judge(item.check)
    return :report(@set_aside(problem.field, [problem.message]))
  }

  if item.problem is not none { return :ignore }
  item.problem = item.follow(@mapping.schema, event) else return :pass
  :discard(list)
}

// Moves on through the item, and returns what's wrong if the event can't come next. Only the
// machine needs the order elsewhere, but here `--whole` has to set the same items aside.
fn Item.follow(edit self, declared: Schema, event: Event) -> Problem? {
  (field, point) = event.place(declared)
  if event is :misfit(_, message) { return Problem { field, message } }
  if point < @next {
    return Problem { field, message: OutOfOrder { late: field, after: @latest }.message(declared) }
  }

  @latest = field
  @next = if event is :close(list) { declared.opening(list) } else { point + 1 }
  none
}

// Takes the requirements that the item didn't meet, and returns its line if it's set aside.
pub fn Screen.finish(edit self, unmet: [Size]) -> Text? {
  // The item is counted once, and has a line exactly if it isn't counted as kept.
  claim (result is none) == unmet.is_empty() and @item is none
  claim old @item is some(open) and counts_one(old @tallies, @tallies, open.check, result is none)

  check = @item?.check else panic("only an item that's open is judged")
  if not unmet.is_empty() {
    reasons = unmet.map(index => copy @mapping.checks[check].requirements[index].reason)
    return @set_aside(none, reasons)
  }

  @tallies[check].kept += 1
  @item = none
  none
}

// Ends the item that's open, and returns its line.
fn Screen.set_aside(edit self, field: FieldId?, reasons: [Text]) -> Text {
  item = @item.take() else panic("only an item that's open is set aside")
  @tallies[item.check].set_aside += 1

  declared = @mapping.schema
  list = json.quote(declared.fields[@mapping.list_of(@mapping.checks[item.check])].path)
  path = field.map(it => json.quote(declared.fields[it].path)) else "null"
  "\{\"list\":{list},\"item\":{@tallies[item.check].total()},\"id\":{item.id.json()},"
    + "\"field\":{path},\"reasons\":[{reasons.map(reason => json.quote(reason)).join(",")}]}\n"
}

fn Tally.total(self) -> Size { @kept + @set_aside }

fn Tally.is_enough(self, allowed_percent: Number?) -> Bool {
  if @kept == 0 { return false }
  (allowed_percent else return true).is_at_least(100 * @set_aside, @total())
}

fn Screen.expect_enough_kept(self) {
  for index, check in @mapping.checks {
    tally = @tallies[index]
    if tally.is_enough(check.allowed_percent) { continue }

    path = @mapping.schema.fields[@mapping.list_of(check)].path
    share = "{tally.set_aside.with_commas()} of {tally.total().with_commas()} set aside"
    fail TooFewKept {
      message: if tally.total() == 0 {
        "{path} is empty or missing"
      } else if tally.kept > 0 and check.allowed_percent is some(percent) {
        "{path} has {share}, which is more than {percent.text()}%"
      } else {
        "{path} keeps no item, with {share}"
      },
    }
  }
}
