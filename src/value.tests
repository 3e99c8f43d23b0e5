fn number(text: Str) -> Value {
  :number(Number.parse(text) else panic("not a number: {text}"))
}

fn summarize(summary: Summary, entries: [Value]) -> Value {
  var total = Value.missing
  for entry in entries { summary.add(edit total, entry) }
  if total is :missing { summary.when_empty() } else { total }
}

fn samples(kind: Kind) -> List<Value> {
  match kind {
    :null => [:missing]
    :flag => [:missing, :flag(true), :flag(false)]
    :number => [:missing, number("0"), number("2")]
    :text => [:missing, :text(""), :text("ação")]
  }
}

fn argument_lists(kinds: [Kind]) -> List<List<Value>> {
  first = kinds.first() else return [[]]
  var lists = List<List<Value>>()
  for sample in samples(first) {
    for rest in argument_lists(kinds[1..]) { lists.push([sample] + rest) }
  }

  lists
}

fn is_of_kind(value: Value, kind: Kind) -> Bool {
  (value, kind) is (:missing, _) | (:flag(_), :flag) | (:number(_), :number) | (:text(_), :text)
}

test "every call that type-checks gives a value of its kind" {
  var signatures = List<List<Kind>>()
  for a in Kind.all {
    signatures.push([a])
    for b in Kind.all {
      signatures.push([a, b])
      for c in Kind.all { signatures.push([a, b, c]) }
    }
  }

  for operation in Operation.all {
    expect signatures.any(kinds => operation.result_kind(kinds) is not none)
    for kinds in signatures {
      kind = operation.result_kind(kinds) else continue
      for arguments in argument_lists(kinds) { expect is_of_kind(operation.apply(arguments), kind) }
    }
  }
}

test "a missing value spreads through arithmetic, and is false in a test" {
  expect Operation.plus.apply([number("1"), :missing]) == :missing
  expect Operation.divided.apply([number("1"), number("0")]) == :missing
  expect Operation.equal.apply([:missing, :missing]) == :flag(false)
  expect Operation.unequal.apply([:missing, :text("a")]) == :flag(true)
  expect Operation.at_most.apply([:missing, number("1")]) == :flag(false)
  expect Operation.opposite.apply([:missing]) == :flag(true)
  expect Operation.otherwise.apply([:missing, :text("a")]) == :text("a")
  expect Operation.otherwise.apply([:text(""), :text("a")]) == :text("")
  expect Operation.choose.apply([:missing, number("1"), number("2")]) == number("2")
}

test "numbers compare by value, and texts by their characters" {
  comparisons: List<Operation> = [:less, :at_most, :equal, :unequal, :at_least, :greater]
  (low, high) = each((number("9"), number("10")), (Value.text("10"), Value.text("9")))
  expect comparisons.filter(it => it.apply([low, high]).is_true()) == [:less, :at_most, :unequal]
  expect comparisons.filter(it => it.apply([low, low]).is_true()) == [:at_most, :equal, :at_least]
  expect comparisons.filter(it => it.apply([high, low]).is_true())
    == [:unequal, :at_least, :greater]
}

test "functions of numbers and texts" {
  expect Operation.minus.apply([number("1"), number("0.01")]) == number("0.99")
  expect Operation.round.apply([number("2.345"), number("2")]) == number("2.35")
  expect Operation.upper.apply([:text("ação")]) == :text("AÇÃO")
  expect Operation.lower.apply([:text("AÇÃO")]) == :text("ação")
  expect Operation.trim.apply([:text(" a b\n")]) == :text("a b")
  expect Operation.text.apply([number("1.50")]) == :text("1.5")
  expect Operation.contains.apply([:text("café"), :text("fé")]) == :flag(true)
  expect Operation.replace.apply([:text("a-b-c"), :text("-"), :text("")]) == :text("abc")
}

test "summaries pass over missing entries, apart from count and all" {
  numbers: List<Value> = [:missing, number("2"), number("10"), number("-1"), number("3"), :missing]
  expect summarize(:count, numbers) == number("6")
  expect summarize(:sum, numbers) == number("14")
  expect summarize(:min, numbers) == number("-1")
  expect summarize(:max, numbers) == number("10")
  expect summarize(:first, numbers) == number("2")
  expect summarize(:last, numbers) == number("3")
  expect summarize(:join("/"), [:text(""), :missing, :text("a")]) == :text("/a")
  expect summarize(:any, [:missing, :flag(true), :flag(false)]) == :flag(true)
  expect summarize(:all, [:missing, :flag(true)]) == :flag(false)
  expect summarize(:all, []) == :flag(true)
}

test "trim removes no-break spaces too" {
  expect Operation.trim.apply([:text("\u{A0}a b\u{A0} ")]) == :text("a b")
}
