#!/bin/sh
# However a lookup is written, its time mustn't depend on how many items it doesn't need. Each one
# here takes about a second, or minutes if it scans.
set -eu

# Product i has the id i, a variant with the sku i, and in that a size with the code i. So does
# stock entry i. Half of them all are red, and an alias leads from each `old` code to its sku. Only
# the last product of each color has a `rare` field, which is the id of the first.
awk 'BEGIN {
  for (i = 0; i < 80000; i++) {
    comma = i ? "," : ""
    color = i % 2 ? "red" : "blue"
    printf "%s{\"id\":%d,\"name\":\"n%d\",\"tags\":[\"t\"],\"variants\":[", comma, i, i > "products"
    printf "{\"sku\":%d,\"color\":\"%s\",\"sizes\":[{\"code\":%d}]},{}],\"main\":\"%s\"", i, color, i, color > "products"
    printf "%s}", (i < 79998 ? "" : ",\"rare\":" i % 2) > "products"
    printf "%s{\"sku\":%d,\"color\":\"%s\",\"old\":\"o%d\"}", comma, i, color, i > "stock"
    printf "%s{\"old\":\"o%d\",\"sku\":%d}", comma, i, i > "aliases"
    printf "\"n%d\"\n", i > "names"
    print i % 2 > "first_ids"
  }
}'

products='products: [{
  id: number, name: text, tags: [text]
  variants: [{ sku: number, color: text, sizes: [{ code: number }] }], main: text, rare: number
}]'
stock='stock: [{ sku: number, color: text, old: text }]'
aliases='aliases: [{ old: text, sku: number }]'

# Takes the names of the three lists, in the order that the feed has them.
arrange() {
  declared=
  for list; do eval "declared=\"\$declared \$$list\""; done
  { printf '{'; for list; do printf '"%s":[' "$list"; cat "$list"; printf '],'; done; echo '"":0}'; } > feed
}

# Takes what follows `for e in stock`, and any checks.
finds() {
  echo "feed json { $declared } ${2:-} output [for e in stock $1]" > m.map
  if ! timeout 20 "$PROGRAM" convert m.map feed --lines > out || ! cmp "$expected" out; then
    echo "too slow, or wrong: for e in stock $1" >&2
    exit 1
  fi
}

for order in 'aliases products stock' 'stock products aliases'; do
  arrange $order
  variants='for p in products for v in p.variants'
  expected=names
  finds "$variants if v.sku == e.sku: p.name"
  finds ": last($variants if e.sku + 0 == v.sku: p.name)" 'check p in products {}'

  # The key that narrows it down may be at any level, and may be written after a later `for`.
  finds "$variants for s in v.sizes if s.code == e.sku: p.name"
  finds "$variants if v.color == e.color for s in v.sizes if s.code == e.sku: p.name"
  finds "$variants for s in v.sizes if v.sku == e.sku: p.name"
  finds "$variants if v.color == e.color and p.id == e.sku: p.name"
  finds "for p in products if p.main == e.color for v in p.variants if v.sku == e.sku: p.name"

  # Other filters, and other loops, don't get in its way.
  finds "$variants if v.color == p.main and v.sku == e.sku: p.name"
  finds "for p in products if p.id >= e.sku for v in p.variants if v.sku == e.sku: p.name"
  finds "for p in products for t in p.tags for v in p.variants if v.sku == e.sku: p.name"

  # What's wanted may be looked up itself.
  finds "$variants if v.sku == first(for a in aliases if a.old == e.old: a.sku): p.name"

  # A summary needs no item after the one that settles it, with an index or without.
  expected=first_ids
  same_color='for p in products if p.main == e.color'
  finds ": first($same_color: p.id)"
  finds ": first($same_color and p.id <= e.sku: p.id)"
  finds ": first($variants if v.color == e.color: v.sku)"
  finds ": first($same_color for v in p.variants: v.sku)"
  finds ": first(for p in products if contains(p.main, e.color): p.id)"
  finds "if any($same_color: p.id < 2): first($same_color: p.id)"
  finds "if not all($same_color: p.id >= 2): first($same_color: p.id)"

  # Nor does `first` need the matches that lack its field.
  finds ": first($same_color: p.rare)"
  finds ": first($same_color: round(p.rare + 0 * e.sku, 2))"
  finds ": first($variants if v.color == e.color: p.rare)"
done
