import ./parser

const catalog = `
  feed json {
    shop: text
    categories: [{ id: text, name: text, note: text }]
    products: [{
      sku: text, name: text, category: text, active: flag
      variants: [{ color: text, stock: number }]
      brand: text
    }]
    rate: number
  }
  `

fn show(parsed: Mapping, compiled: Program, area: Area) -> Text {
  match area.purpose {
    :field(field) => parsed.schema.fields[field].name
    :decision => "decision"
    :total(summary, _) => summary.word()
    :rows(held) => {
      columns = held.columns.map(column => show(parsed, compiled, compiled.areas[column]))
      "{parsed.schema.fields[parsed.variables[held.variable].list].name}({columns.join(" ")})"
    }
  }
}

// Lists each area, and the field at which it's dropped.
fn held(output: Str, checks: Str = "") -> Text {
  parsed = parser.parse("{catalog} {checks} output {output}")
  compiled = compile(parsed)
  compiled.areas
    .map(area => {
      (_, until) = parsed.schema.describe(area.until).cut_last(' ')
      "{show(parsed, compiled, area)} to {(until else "").trim_prefix("products[].")}"
    })
    .join(", ")
}

test "nothing is held if the output follows the feed" {
  expect held("[shop, for p in products: [p.sku, p.variants, p.brand], rate]") == ""
}

test "a field is held until the one that goes before it arrives" {
  expect held("[for p in products: [p.brand, p.sku]]") == "sku to brand"
  expect held("[for p in products: [p.name, p.sku, p.brand]]") == "sku to name"
  expect held("[for p in products: p.sku + shop]") == "shop to products"
  expect held("[for p in products if p.active: [p.sku, p.brand]]")
    == "decision to brand, sku to active"
}

test "a branch is written as soon as it's chosen" {
  expect held("[for p in products: if has(p.sku) then p.name else p.brand]")
    == "decision to name, decision to brand"
}

test "a list that comes too early is held, with only the fields and items that are wanted" {
  expect held("[for p in products for v in p.variants: p.brand + v.color]")
    == "color to variants[], variants(color) to brand"
  expect held("[rate, for p in products if p.active: p.sku]")
    == "sku to products[], decision to products[], products(sku) to rate"
}

test "a summary holds its total and not its entries" {
  expect held("[rate, sum(for p in products for v in p.variants: v.stock)]") == "sum to rate"
  expect held("[for p in products: sum(for v in p.variants: v.stock) * rate]")
    == "sum to products[], products(sum) to rate"
}

test "a lookup holds the earlier list, and streams the later one" {
  expect held("[for p in products: first(for c in categories if c.id == p.category: c.name)]")
    == "first to category, id to categories[], name to categories[], categories(id name) to products"
}

// The rule in its plainest setting: a field has to wait exactly if the output puts a later one
// first.
test "of four fields in any order, exactly those that are overtaken are held" {
  names = ["a", "b", "c", "d"]
  for code in 0..256 {
    order = [1, 4, 16, 64].map(place => code / place % 4)
    output = order.map(field => names[field]).join(", ")
    parsed = parser.parse("feed json \{ a: text, b: text, c: text, d: text } output [{output}]")
    compiled = compile(parsed)

    var overtaken = Set<Text>()
    for at, field in order {
      if order[..at].any(earlier => earlier > field) { overtaken.add(names[field]) }
    }

    expect Set.of(compiled.areas.map(area => show(parsed, compiled, area))) == overtaken
  }
}

fn requiring(condition: Str) -> Text { "check p in products \{ require {condition} else \"\" }" }

test "a field that only a check uses is held no longer than its condition needs it" {
  expect held("[]", requiring("has(p.sku)")) == "decision to products[]"
  expect held("[]", requiring("has(p.brand) and has(p.sku)"))
    == "decision to brand, decision to products[]"
  expect held("[]", requiring("p.sku != p.category")) == "sku to category, decision to products[]"
  expect held("[]", requiring("all(for v in p.variants: v.stock > 0)"))
    == "all to variants, decision to products[]"
}

test "what the output needs of a checked item is held until it closes, but not a filter's fields" {
  expect held(
    "[for p in products if p.active: [p.sku, count(p.variants)]]",
    "check p in products \{}",
  ) == "decision to products[], sku to products[], count to products[]"
}
