import ./compiler
import ./parser
import ./samples { Samples, declaration }

fn listed(source: Str) -> Text {
  parsed = parser.parse(source)
  text(parsed, compiler.compile(parsed))
}

test "a listing has the skipped fields, the areas and the handlers" {
  source = `
    feed json {
      contact: { phone: text }
      items: [{ sku: text, price: number, note: text, tags: [text], brand: text }]
    }
    output {
      offers: [for i in items if i.price > 0 for tag in i.tags: { tag: i.brand + "/" + tag, sku: i.sku }]
      count: count(items)
    }
    `
  expected = `
    skipped fields
      contact
      items[].note

    holding areas
      $test   true or false, until value items[].brand
      $item   items[].tags[], until close items[].tags[]
      $sku    items[].sku, until value items[].brand
      $tags   a row ($item) for each items[].tags[], until value items[].brand
      $count  count over items[], until close items

    on open feed
      write { "offers": [

    on open items[]
      add one to $count

    on value items[].sku
      hold $sku = value

    on value items[].price
      hold $test = value > 0

    on value items[].tags[]
      hold $item = value

    on close items[].tags[]
      keep ($item) in $tags
      drop $item

    on value items[].brand
      if $test
        for tag in $tags
          write { "tag": (value + "/") + tag.$item
          write "sku": $sku
          write }
      drop $test $sku $tags

    on close items
      write ] "count": $count ?? 0
      drop $count

    on close feed
      write }
    `
  expect listed(source) == expected + "\n"
}

test "the values in a list that's only counted are skipped" {
  expect listed(`feed json { tags: [text] } output [count(tags)]`)
    .starts_with("skipped fields\n  tags[]\n")
}

test "areas with the same name are told apart" {
  listing = listed(
    `feed json { a: { id: text }, b: { id: text }, c: flag } output [if c then a.id else b.id]`
  )
  expect listing.contains("  $id    a.id, until value c\n  $id:2  b.id, until value c\n")
  expect listing.contains(
    "on value c\n  if value\n    write $id\n  else\n    write $id:2\n  drop $id $id:2\n"
  )
}

test "a filter on a key becomes a lookup" {
  listing = listed(
    `feed json { cs: [{ id: text }], ps: [text] } output [for p in ps for c in cs if p + "!" == c.id: 1]`
  )
  expect listing.contains(`  for c in $cs, looking up c.$id == (value + "!")` + "\n    write 1\n")
  expect listed(
    `feed json { cs: [{ a: text, b: flag }] } output [for x in cs for c in cs if c.a == x.a if c.b == x.b: 1]`
  ).contains("looking up c.$a == x.$a and c.$b == x.$b\n")
}

test "a key in a nested list finds the outer rows too" {
  source = `
    feed json { ps: [{ vs: [{ sku: text }] }], es: [text] }
    output [for e in es for p in ps for v in p.vs if v.sku == e: 1]
    `
  expect listed(source).contains(
    "  for p in $ps, looking up v.$sku == value\n    for v in p.$vs, looking up v.$sku == value\n"
  )
}

test "a scalar is listed as skipped, or is in what's listed, exactly if it's unused" (seed: u64) {
  var samples = Samples.new(seed)
  for _ in 0..10 {
    root = samples.root()
    source = "feed json {declaration(root)} output {samples.output(root)}"
    parsed = parser.parse(source)
    used = parsed.used_fields()
    lines = listed(source).cut_text("\n\n").0.lines().map(line => copy line.trim())
    for id: FieldId, field in parsed.schema.fields {
      if field.form is not :scalar(_) { continue }
      is_listed = lines.any(line => {
        field.path == line or [".", "["].any(next => field.path.starts_with("{line}{next}"))
      })

      expect (source, field.path, is_listed) == (source, field.path, not used[id])
    }
  }
}

test "a check is shown among the handlers" {
  source = `
    feed json { items: [{ sku: text, note: text, price: number, name: text }] }
    check i in items {
      id i.sku
      require i.price > 0 and has(i.note) else "incomplete"
      allow 2.5%
    }
    output [for i in items: i.name]
    `
  expected = `
    skipped fields
      none

    holding areas
      the report's id, items[].sku, until close items[]
      $test    true or false, until value items[].price
      $test:2  true or false, until close items[]
      $name    items[].name, until close items[]

    on open feed
      write [

    on value items[].note
      hold $test = has(value)

    on value items[].price
      if $test
        hold $test:2 = value > 0
      drop $test

    on value items[].name
      hold $name = value

    on close items[]
      check the item, and stop here if it's set aside
        id items[].sku
        require $test:2 else "incomplete"
      write $name
      drop $test:2 $name

    on close feed
      refuse the feed if items keeps no item, or more than 2.5% are set aside
      write ]
    `
  expect listed(source) == expected + "\n"
}
