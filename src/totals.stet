// What a running total comes to, for the proof that it equals the whole-document summary. Nothing
// here is part of the built program.
import ./value { Summary, Value }

// To a proof, this is none if `add` doesn't return.
pub fn added(summary: Summary, total: Value, entry: Value) -> Value? {
  var next = total
  summary.add(edit next, entry)
  some(next)
}

// What an area holds once `Summary.add` has been given each of these entries.
pub spec fn running(summary: Summary, entries: [Value]) -> Value? {
  last = entries.last() else return some(Value.missing)
  added(summary, try running(summary, entries[..entries.size - 1]), last)
}

// The summary, given that area.
pub spec fn finished(summary: Summary, total: Value) -> Value {
  if total is :missing { summary.when_empty() } else { total }
}

// Says what each running total is, in terms of all its entries.
pub proof fn describe(summary: Summary, entries: [Value]) {
  spec present = entries.filter(entry => entry is not :missing)
  claim if running(summary, entries) is some(total) {
    match summary {
      :count => if entries.is_empty() {
        total is :missing
      } else {
        total is :number(count) and count.is_whole(entries.size)
      }
      :sum | :min | :max => running(summary, present) == some(total)
      :first => total == (present.first() else :missing)
      :last => total == (present.last() else :missing)
      :any => total == if entries.any(entry => entry.is_true()) { :flag(true) } else { :missing }
      :all => total == if entries.all(entry => entry.is_true()) { :missing } else { :flag(false) }
      :join(separator) => if texts(entries).is_empty() {
        total is :missing
      } else {
        total is :text(joined) and joined == texts(entries).join(separator)
      }
    }
  }

  if not entries.is_empty() { describe(summary, entries[..entries.size - 1]) }
}

spec fn texts(entries: [Value]) -> [Text] {
  entries.filter_map(entry => if entry is :text(text) { copy text } else { none })
}
