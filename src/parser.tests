const feed = `feed json { shop: text, items: [{ sku: text, price: number, size: { w: number }, tags: [text] }] }`

fn output_of(text: Str) -> Shape { parse("{feed} output {text}").output }

fn problem(text: Str) -> Text {
  _ = parse("{feed} output\n{text}") catch scan.ParseError(e) { return "{e.column}: {e.message}" }
  "none"
}

fn used(text: Str) -> List<Text> {
  parsed = parse("{feed} output {text}")
  is_used = parsed.used_fields()
  var paths = List<Text>()
  for id: schema.FieldId, field in parsed.schema.fields {
    if is_used[id] and id > schema.root { paths.push(field.path) }
  }

  paths
}

test "operators bind as usual" {
  expect output_of("[1 + 2 * 3 - 4]") == output_of("[(1 + (2 * 3)) - 4]")
  expect output_of("[not 1 < 2 or true and false]")
    == output_of("[(not (1 < 2)) or (true and false)]")
  expect output_of("[1 + 2 ?? 3 >= -4]") == output_of("[((1 + 2) ?? 3) >= (0 - 4)]")
}

test "a text has JSON's escapes" {
  expect output_of(`["\"\u00e9\\", "\n"]`)
    == :list([:value(:constant(:text("\"é\\"))), :value(:constant(:text("\n")))])
  expect problem(`["\x"]`) == "2: this text has a bad escape"
}

test "a record or a list is copied with all that's declared in it" {
  expect output_of("[for i in items: i.size]") == output_of("[for i in items: \{ w: i.size.w }]")
  expect output_of("[for i in items: i.tags]")
    == output_of("[for i in feed.items: [for tag in i.tags: tag]]")
}

test "only the fields that the output mentions are used" {
  expect used("[for i in items if i.size.w > 1: 0]")
    == ["items", "items[]", "items[].size", "items[].size.w"]
  expect used("[count(items), shop]") == ["shop", "items"]
}

test "a mistake is reported where it is" {
  expect problem("[shp]") == "2: feed has no field `shp`"
  expect problem("[items.sku]")
    == "8: items has no field `sku`: it's a list, so loop over it with `for`"
  expect problem("[for i in items: 1, i.sku]") == "21: feed has no field `i`"
  expect problem("[shop + 1]") == "7: `+` doesn't take (text, number)"
  expect problem("[shop == null]") == "7: `==` doesn't take (text, null)"
  expect problem("[has(items)]") == "6: `has` doesn't take objects or lists"
  expect problem("[for c in shop: c]") == "11: expected one of the feed's lists"
  expect problem("[if shop then 1 else 2]") == "5: expected something that's true or false"
  expect problem("[sum(for i in items: i.sku)]") == "2: `sum` doesn't take text entries"
  expect problem("[first(items)]") == "2: `first` doesn't take objects or lists"
  expect problem("[round(1, 0.5)]") == "11: write the number of places as a whole number, such as 2"
  expect problem("[size(shop)]") == "2: there's no function `size`"
  expect problem("\{ a: 1, a: 2 }") == "9: `a` is in this object twice"
  expect problem("shop") == "1: the output has to be an object or a list"
  expect problem("[1, ") == "5: expected a value"
}

test "a mapping that nests absurdly deep is refused" {
  expect output_of(each("[", "(", "-", "not ", "1 + ").repeat(5000)) fails TooDeep {}
}

test "so is one that gets as deep by its filters, or by chains inside chains" {
  expect output_of("[for i in items{" if i.price > 0".repeat(3000)}: 1]") fails TooDeep {}
  expect output_of("[{"(".repeat(20)}1{"{" + 1".repeat(150)})".repeat(20)}]") fails TooDeep {}
}

// Puts about 100 levels around a number, which stands in for the `_`.
fn deepener() -> Text {
  (chain, filters) = (" + 1".repeat(100), " if true".repeat(100))
  each(
    "(_{chain})",
    "round(_, 2){chain}",
    "(if _ > 0 then 1 else 2){chain}",
    "(if true then 1 else _){chain}",
    "sum(for i in items{filters}: _)",
    "count(for i in items{filters} if _ > 0: 1)",
    "sum(for i in items{filters} for t in i.tags: _)",
  )
}

test "depth adds up over every kind of nesting, wherever it is in the output" {
  set_time_limit(120s)
  layer = deepener()
  around = each("[_]", "\{ a: [for i in items: _] }", "[if true then [] else [_]]")
  var output = copy around
  for count in 1..=21 {
    output = output.replace("_", layer)
    if count == 15 { expect output_of(output.replace("_", "1")) succeeds }
  }

  expect output_of(output.replace("_", "1")) fails TooDeep {}
}
