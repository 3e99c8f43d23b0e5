// The values of fields, and what a mapping can do with them.
import json
import unicode
import ./number { Number }
import ./totals

pub type Value = missing | flag(Bool) | number(Number) | text(Text)

// The type of an expression. Any expression may be missing, and `null` is nothing else.
pub type Kind = null | flag | number | text

pub fn Value.is_true(self) -> Bool { self is :flag(true) }

pub fn Value.json(self) -> Text {
  match self {
    :missing => "null"
    :flag(flag) => "{flag}"
    :number(number) => number.text()
    :text(text) => json.quote(text)
  }
}

pub table Operation | symbol: Str | is_infix: Bool {
  either            | "or"        | true
  both              | "and"       | true
  opposite          | "not"       | false
  equal             | "=="        | true
  unequal           | "!="        | true
  at_most           | "<="        | true
  at_least          | ">="        | true
  less              | "<"         | true
  greater           | ">"         | true
  otherwise         | "??"        | true
  plus              | "+"         | true
  minus             | "-"         | true
  times             | "*"         | true
  divided           | "/"         | true
  choose            | "if"        | false
  has               | "has"       | false
  text              | "text"      | false
  upper             | "upper"     | false
  lower             | "lower"     | false
  trim              | "trim"      | false
  contains          | "contains"  | false
  replace           | "replace"   | false
  round             | "round"     | false
}

// Returns the one kind that two expressions share, if there is one.
pub fn common_kind(a: Kind, b: Kind) -> Kind? {
  if a == :null { b } else if b == :null or a == b { a } else { none }
}

// Returns none if the operation doesn't apply to arguments of these kinds.
pub fn Operation.result_kind(self, arguments: [Kind]) -> Kind? {
  match (self, arguments) {
    (:either | :both, [:flag, :flag]) | (:opposite, [:flag]) | (:has, [_]) => :flag
    (:equal | :unequal, [a, b]) if a == b and a != :null => :flag
    (:less | :greater | :at_most | :at_least, [:number, :number] | [:text, :text]) => :flag
    (:otherwise, [a, b]) | (:choose, [:flag, a, b]) => common_kind(a, b)
    (:plus | :minus | :times | :divided | :round, [:number, :number]) => :number
    (:plus, [:text, :text]) | (:text, [_]) | (:upper | :lower | :trim, [:text]) => :text
    (:contains, [:text, :text]) => :flag
    (:replace, [:text, :text, :text]) => :text
    else => none
  }
}

// Returns none unless both are numbers or both are texts.
fn compare(a: Value, b: Value) -> Int? {
  match (a, b) {
    (:number(x), :number(y)) => x.compare(y)
    (:text(x), :text(y)) => if x < y { -1 } else if x == y { 0 } else { 1 }
    else => none
  }
}

// Two missing values aren't equal, or a product with no category would match a category with no id.
fn are_equal(a: Value, b: Value) -> Bool { a is not :missing and a == b }

// Whether the result is missing if any argument is.
pub fn Operation.needs_every_argument(self) -> Bool {
  self is :plus | :minus | :times | :divided | :round | :text | :upper | :lower | :trim | :contains
    | :replace
}

// Never fails. The arguments have kinds that `result_kind` accepts, though any may be missing.
pub fn Operation.apply(self, arguments: [Value]) -> Value {
  // A lookup's index relies on this.
  claim if self == :equal and arguments is [a, b] { result == :flag(a is not :missing and a == b) }
  claim if @needs_every_argument() and arguments.has(:missing) { result is :missing }

  match (self, arguments) {
    (:either, [a, b]) => :flag(a.is_true() or b.is_true())
    (:both, [a, b]) => :flag(a.is_true() and b.is_true())
    (:opposite, [a]) => :flag(not a.is_true())
    (:equal, [a, b]) => :flag(are_equal(a, b))
    (:unequal, [a, b]) => :flag(not are_equal(a, b))
    (:less, [a, b]) => :flag(compare(a, b) is some(order) and order < 0)
    (:greater, [a, b]) => :flag(compare(a, b) is some(order) and order > 0)
    (:at_most, [a, b]) => :flag(compare(a, b) is some(order) and order <= 0)
    (:at_least, [a, b]) => :flag(compare(a, b) is some(order) and order >= 0)
    (:otherwise, [a, b]) => if a is :missing { b } else { a }
    (:choose, [condition, a, b]) => if condition.is_true() { a } else { b }
    (:has, [a]) => :flag(a is not :missing)
    _ if arguments.any(argument => argument is :missing) => :missing
    (:plus, [:number(a), :number(b)]) => :number(a.plus(b))
    (:plus, [:text(a), :text(b)]) => :text(a + b)
    (:minus, [:number(a), :number(b)]) => :number(a.plus(b.negated()))
    (:times, [:number(a), :number(b)]) => :number(a.times(b))
    (:divided, [:number(a), :number(b)]) => :number(a.divided_by(b) else return :missing)
    (:round, [:number(a), :number(places)]) =>
      :number(a.rounded(places.to_size() else panic("the parser has checked the places")))
    (:text, [:text(a)]) => :text(a)
    (:text, [a]) => :text(a.json())
    (:upper, [:text(a)]) => :text(unicode.upper(a))
    (:lower, [:text(a)]) => :text(unicode.lower(a))
    (:trim, [:text(a)]) => :text(unicode.trim(a))
    (:contains, [:text(a), :text(part)]) => :flag(a.contains(part))
    (:replace, [:text(a), :text(part), :text(other)]) =>
      :text(if part.is_empty() { a } else { a.replace(part, other) })
    else => panic("the parser has checked the arguments' kinds")
  }
}

// A way to reduce many values to one. The text is what `join` puts between them.
pub type Summary = count | sum | min | max | first | last | any | all | join(Text)

pub fn Summary.word(self) -> Str {
  match self {
    :count => "count"
    :sum => "sum"
    :min => "min"
    :max => "max"
    :first => "first"
    :last => "last"
    :any => "any"
    :all => "all"
    :join(_) => "join"
  }
}

const summaries: List<Summary> = [:count, :sum, :min, :max, :first, :last, :any, :all, :join("")]

// A `join` comes back with an empty separator.
pub fn summary_named(word: Str) -> Summary? { summaries.first_where(known => known.word() == word) }

// Returns none if the summary doesn't apply to entries of this kind.
pub fn Summary.result_kind(self, entries: Kind) -> Kind? {
  match (self, entries) {
    (:count, _) => :number
    (:first | :last, _) | (:sum, :number) | (:min | :max, :number | :text) => entries
    (:any | :all, :flag) | (:join(_), :text) => entries
    else => none
  }
}

// Returns the summary of no entries.
pub fn Summary.when_empty(self) -> Value {
  match self {
    :count | :sum => :number(Number.from_int(0))
    :min | :max | :first | :last => :missing
    :any => :flag(false)
    :all => :flag(true)
    :join(_) => :text("")
  }
}

// Takes one more entry into a running total, which starts out missing. If it's still missing at
// the end, the summary is `when_empty`.
pub fn Summary.add(self, edit total: Value, take entry: Value) {
  match self {
    :count => total = plus(total, Number.from_int(1))
    :sum => if entry is :number(number) { total = plus(total, number) }
    :min => if total is :missing or (compare(entry, total) is some(order) and order < 0) {
      total = entry
    }
    :max => if total is :missing or (compare(entry, total) is some(order) and order > 0) {
      total = entry
    }
    :first => if total is :missing { total = entry }
    :last => if entry is not :missing { total = entry }
    :any => if entry.is_true() { total = entry }
    :all => if not entry.is_true() { total = :flag(false) }
    :join(separator) => if entry is :text(text) {
      if edit total is :text(joined) {
        joined.add(separator)
        joined.add(text)
      } else {
        total = entry
      }
    }
  }
}

// Whether the rest of the entries can be left out.
pub fn Summary.is_settled(self, total: Value) -> Bool {
  claim every entry: Value {
    if result { totals.added(self, total, entry) == some(total) }
  }

  match self {
    :first => total is not :missing
    :any => total is :flag(true)
    :all => total is :flag(false)
    :count | :sum | :min | :max | :last | :join(_) => false
  }
}

fn plus(total: Value, number: Number) -> Value {
  :number(if total is :number(so_far) { so_far.plus(number) } else { number })
}
