const feed = `feed json { shop: text, items: [{ sku: text, price: number, size: { w: number }, tags: [text] }] }`

fn output_of(text: Str) -> Shape { parse("{feed} output {text}").output }

fn problem(text: Str) -> Text {
  _ = parse("{feed} output\n{text}") catch scan.ParseError(e) { return "{e.column}: {e.message}" }
  "none"
}

fn used(text: Str, checks: Str = "") -> List<Text> {
  parsed = parse("{feed} {checks} output {text}")
  is_used = parsed.used_fields()
  var paths = List<Text>()
  for id: schema.FieldId, field in parsed.schema.fields {
    if is_used[id] and id > schema.root { paths.push(field.path) }
  }

  paths
}

test "operators bind as usual" {
  expect output_of("[1 + 2 * 3 - 4]") == output_of("[(1 + (2 * 3)) - 4]")
  expect output_of("[not 1 < 2 or true and false]")
    == output_of("[(not (1 < 2)) or (true and false)]")
  expect output_of("[1 + 2 ?? 3 >= -4]") == output_of("[((1 + 2) ?? 3) >= (0 - 4)]")
}

test "a text has JSON's escapes" {
  expect output_of(`["\"\u00e9\\", "\n"]`)
    == :list([:value(:constant(:text("\"é\\"))), :value(:constant(:text("\n")))])
  expect problem(`["\x"]`) == "2: this text has a bad escape"
}

test "a record or a list is copied with all that's declared in it" {
  expect output_of("[for i in items: i.size]") == output_of("[for i in items: \{ w: i.size.w }]")
  expect output_of("[for i in items: i.tags]")
    == output_of("[for i in feed.items: [for tag in i.tags: tag]]")
}

test "only the fields that the output mentions are used" {
  expect used("[for i in items if i.size.w > 1: 0]")
    == ["items", "items[]", "items[].size", "items[].size.w"]
  expect used("[count(items), shop]") == ["shop", "items"]
}

test "a mistake is reported where it is" {
  expect problem("[shp]") == "2: feed has no field `shp`"
  expect problem("[items.sku]")
    == "8: items has no field `sku`: it's a list, so loop over it with `for`"
  expect problem("[for i in items: 1, i.sku]") == "21: feed has no field `i`"
  expect problem("[shop + 1]") == "7: `+` doesn't take (text, number)"
  expect problem("[shop == null]") == "7: `==` doesn't take (text, null)"
  expect problem("[has(items)]") == "6: `has` doesn't take objects or lists"
  expect problem("[for c in shop: c]") == "11: expected one of the feed's lists"
  expect problem("[if shop then 1 else 2]") == "5: expected something that's true or false"
  expect problem("[sum(for i in items: i.sku)]") == "2: `sum` doesn't take text entries"
  expect problem("[first(items)]") == "2: `first` doesn't take objects or lists"
  expect problem("[round(1, 0.5)]") == "11: write the number of places as a whole number, such as 2"
  expect problem("[size(shop)]") == "2: there's no function `size`"
  expect problem("\{ a: 1, a: 2 }") == "9: `a` is in this object twice"
  expect problem("shop") == "1: the output has to be an object or a list"
  expect problem("[1, ") == "5: expected a value"
}

test "a mapping that nests absurdly deep is refused" {
  expect output_of(each("[", "(", "-", "not ", "1 + ").repeat(5000)) fails TooDeep {}
}

test "a mapping that gets too deep by its filters, or by chains inside chains, is refused" {
  expect output_of("[for i in items{" if i.price > 0".repeat(3000)}: 1]") fails TooDeep {}
  expect output_of("[{"(".repeat(20)}1{"{" + 1".repeat(150)})".repeat(20)}]") fails TooDeep {}
}

// Puts about 100 levels around a number, which stands in for the `_`.
fn deepener() -> Text {
  (chain, filters) = (" + 1".repeat(100), " if true".repeat(100))
  each(
    "(_{chain})",
    "round(_, 2){chain}",
    "(if _ > 0 then 1 else 2){chain}",
    "(if true then 1 else _){chain}",
    "sum(for i in items{filters}: _)",
    "count(for i in items{filters} if _ > 0: 1)",
    "sum(for i in items{filters} for t in i.tags: _)",
  )
}

test "depth adds up over every kind of nesting, wherever it is in the output" {
  set_time_limit(120s)
  layer = deepener()
  around = each("[_]", "\{ a: [for i in items: _] }", "[if true then [] else [_]]")
  var output = copy around
  for count in 1..=21 {
    output = output.replace("_", layer)
    if count == 15 { expect output_of(output.replace("_", "1")) succeeds }
  }

  expect output_of(output.replace("_", "1")) fails TooDeep {}
}

fn check_problem(checks: Str) -> Text {
  _ = parse("{feed}\n{checks} output []") catch scan.ParseError(e) {
    return "{e.column}: {e.message}"
  }

  "none"
}

fn line_problem(lines: Str) -> Text { check_problem("check i in items \{\n{lines} }") }

test "each line of a check is optional" {
  id = each("", "id i.sku", "id i.size.w")
  requirements =
    each("", `require true else ""`, `require has(i.sku) else "a" require (i.price > 0) else "b"`)
  expect line_problem("{id} {requirements} {each("", "allow 0%", "allow 0.5%", "allow 100%")}")
    == "none"
}

test "whatever a check names is used" {
  expect used("[]", `check i in items {}`) == ["items"]
  expect used("[]", `check i in items { id i.sku require count(i.tags) > i.price else "" }`)
    == ["items", "items[]", "items[].sku", "items[].price", "items[].tags"]
}

test "a check is on a list that's in no other, and has no other check" {
  expect check_problem("check s in shop \{}") == "12: expected one of the feed's lists"
  expect check_problem("check t in items.tags \{}")
    == "18: items has no field `tags`: it's a list, so loop over it with `for`"
  expect check_problem("check i in items \{} check t in i.tags \{}") == "32: feed has no field `i`"
  expect check_problem("check i in items \{} check j in feed.items \{}")
    == "27: items already has a check"
  expect problem("[] check i in items \{}") != "none"
}

test "a mistake in a check is reported where it is" {
  expect line_problem(
    "id {each("shop", "i", "i.size", "i.tags", "1", "trim(i.sku)", "first(i.tags)")}"
  ) == "4: `id` has to name a scalar field of the item"
  expect line_problem("require {each("i.sku", "null", "i.tags")} else \"a\"")
    == "9: expected something that's true or false"
  expect line_problem(`require any(for t in i.tags: t == shop) else "a"`)
    == "9: a check can't use shop, which is outside the item"
  expect line_problem(`require count(items) > 1 else "a"`)
    == "9: a check can't use items, which is outside the item"
  expect line_problem(`require true "a"`) == "14: expected `else`"
  expect line_problem(`require true else i.sku`) == "19: expected a reason in quotes"
  expect line_problem("allow {each("5", "-1%", "100.01%", "1e1%", "%", "i.price%")}")
    == "7: expected a share from 0% to 100%"
}

test "a check's lines come in their order, and only `require` repeats" {
  lines = [`id i.sku`, `require true else "a"`, "allow 5%"]
  (first, second) = (each(0..3), each(0..3))
  expect line_problem("{lines[first]}\n{lines[second]}")
    == if first < second or first == second == 1 {
      "none"
    } else {
      "1: expected `}`: a check has an `id`, any `require`s and an `allow`, in that order"
    }
}

test "a check's words are still good names" {
  name = each("check", "id", "require", "allow")
  declared = "feed json \{ {name}: [\{ {name}: flag }] }"
  expect parse("{declared} output \{ {name}: {name} }").checks == []
  expect parse(
    "{declared} check {name} in {name} \{ id {name}.{name} require {name}.{name} else \"\" allow 1% } output []"
  ) succeeds
}

test "a condition can't be deeper than the output may be" {
  condition = "any(for t in i.tags{" if true".repeat(3000)}: true)"
  expect line_problem("require {condition} else \"a\"") fails TooDeep {}
}
