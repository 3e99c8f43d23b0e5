#!/bin/sh
# However a lookup is written, its time mustn't depend on how many items it doesn't need. Each one
# here takes about a second, or minutes if it scans.
set -eu
examples=$(dirname "$0")/../examples

# Takes a file with the expected output, and the arguments of `convert`.
gives_in_time() {
  wanted=$1
  shift
  timeout 20 "$PROGRAM" convert "$@" > out && cmp "$wanted" out
}

# Product i has the id i, a variant with the sku i, and in that a size with the code i. So does
# stock entry i. Half of them all are red, and an alias leads from each `old` code to its sku. Only
# the last product of each color has a `rare` field, which is the id of the first.
awk 'BEGIN {
  for (i = 0; i < 80000; i++) {
    comma = i ? "," : ""
    color = i % 2 ? "red" : "blue"
    printf "%s{\"id\":%d,\"name\":\"n%d\",\"tags\":[\"t\"],\"variants\":[", comma, i, i > "products"
    printf "{\"sku\":%d,\"color\":\"%s\",\"sizes\":[{\"code\":%d}]},{}],\"main\":\"%s\"", i, color, i, color > "products"
    printf "%s}", (i < 79998 ? "" : ",\"rare\":" i % 2) > "products"
    printf "%s{\"sku\":%d,\"color\":\"%s\",\"old\":\"o%d\"}", comma, i, color, i > "stock"
    printf "%s{\"old\":\"o%d\",\"sku\":%d}", comma, i, i > "aliases"
    printf "\"n%d\"\n", i > "names"
    print i % 2 > "first_ids"
  }
}'

products='products: [{
  id: number, name: text, tags: [text]
  variants: [{ sku: number, color: text, sizes: [{ code: number }] }], main: text, rare: number
}]'
stock='stock: [{ sku: number, color: text, old: text }]'
aliases='aliases: [{ old: text, sku: number }]'

# Takes the names of the three lists, in the order that the feed has them.
arrange() {
  declared=
  for list; do eval "declared=\"\$declared \$$list\""; done
  { printf '{'; for list; do printf '"%s":[' "$list"; cat "$list"; printf '],'; done; echo '"":0}'; } > feed
}

# Takes what follows `for e in stock`, and any checks.
finds() {
  echo "feed json { $declared } ${2:-} output [for e in stock $1]" > m.map
  if ! gives_in_time "$expected" m.map feed --lines; then
    echo "too slow, or wrong: for e in stock $1" >&2
    exit 1
  fi
}

for order in 'aliases products stock' 'stock products aliases'; do
  arrange $order
  variants='for p in products for v in p.variants'
  expected=names
  finds "$variants if v.sku == e.sku: p.name"
  finds ": last($variants if e.sku + 0 == v.sku: p.name)" 'check p in products {}'

  # The key that narrows it down may be at any level, and may be written after a later `for`.
  finds "$variants for s in v.sizes if s.code == e.sku: p.name"
  finds "$variants if v.color == e.color for s in v.sizes if s.code == e.sku: p.name"
  finds "$variants for s in v.sizes if v.sku == e.sku: p.name"
  finds "$variants if v.color == e.color and p.id == e.sku: p.name"
  finds "for p in products if p.main == e.color for v in p.variants if v.sku == e.sku: p.name"

  # Other filters, and other loops, don't get in its way.
  finds "$variants if v.color == p.main and v.sku == e.sku: p.name"
  finds "for p in products if p.id >= e.sku for v in p.variants if v.sku == e.sku: p.name"
  finds "for p in products for t in p.tags for v in p.variants if v.sku == e.sku: p.name"

  # What's wanted may be looked up itself.
  finds "$variants if v.sku == first(for a in aliases if a.old == e.old: a.sku): p.name"

  # A summary needs no item after the one that settles it, with an index or without.
  expected=first_ids
  same_color='for p in products if p.main == e.color'
  finds ": first($same_color: p.id)"
  finds ": first($same_color and p.id <= e.sku: p.id)"
  finds ": first($variants if v.color == e.color: v.sku)"
  finds ": first($same_color for v in p.variants: v.sku)"
  finds ": first(for p in products if contains(p.main, e.color): p.id)"
  finds "if any($same_color: p.id < 2): first($same_color: p.id)"
  finds "if not all($same_color: p.id >= 2): first($same_color: p.id)"

  # Nor does `first` need the matches that lack its field.
  finds ": first($same_color: p.rare)"
  finds ": first($same_color: round(p.rare + 0 * e.sku, 2))"
  finds ": first($variants if v.color == e.color: p.rare)"
done

# Each of many XML products has one of many categories.
awk 'BEGIN {
  printf "<catalogo><categorias>"
  for (i = 0; i < 50000; i++) printf "<categoria id=\"%d\">C%d</categoria>", i, i
  printf "</categorias>"
  printf "{\"seller\":null,\"products\":[" > "expected"
  for (i = 0; i < 200000; i++) {
    printf "<produto sku=\"S%d\"><categoria>%d</categoria><ativo>1</ativo></produto>\n", i, i % 50000
    printf "%s{\"sku\":\"S%d\",\"name\":null,\"category\":\"C%d\",", i ? "," : "", i, i % 50000 > "expected"
    printf "\"price\":{\"amount\":null,\"currency\":\"BRL\"},\"stock\":0}" > "expected"
  }
  print "</catalogo>"
  print "],\"received\":200000}" > "expected"
}' > feed
gives_in_time expected "$examples/catalog.map" feed --compact

# Half of the rows are for the wanted state, so that key alone isn't enough.
cat > stock.map <<'END'
feed json { stock: [{ uf: text, sku: number, count: number }], ps: [{ uf: text, sku: number }] }
output [for p in ps: first(for s in stock if s.uf == p.uf and s.sku == p.sku: s.count)]
END
awk 'BEGIN {
  printf "{\"stock\":["
  for (i = 0; i < 200000; i++) printf "{\"uf\":\"%s\",\"sku\":%d,\"count\":%d},", i % 2 ? "SP" : "RJ", i / 2, i
  printf "{}],\"ps\":["
  printf "[" > "expected"
  for (i = 0; i < 100000; i++) {
    printf "{\"uf\":\"SP\",\"sku\":%d},", i
    printf "%d,", 2 * i + 1 > "expected"
  }
  print "{}]}"
  print "null]" > "expected"
}' > feed
gives_in_time expected stock.map feed --compact

# Each stock entry is for a variant of a different product.
cat > variants.map <<'END'
feed json { produtos: [{ nome: text, variantes: [{ sku: text }] }], estoque: [{ sku: text }] }
output [for e in estoque: first(for p in produtos for v in p.variantes if v.sku == e.sku: p.nome)]
END
awk 'BEGIN {
  printf "{\"produtos\":["
  for (i = 0; i < 50000; i++) printf "%s{\"nome\":\"n%d\",\"variantes\":[{\"sku\":\"s%d\"}]}", i ? "," : "", i, i
  printf "],\"estoque\":["
  for (i = 0; i < 50000; i++) {
    printf "%s{\"sku\":\"s%d\"}", i ? "," : "", i
    printf "%s\"n%d\"", i ? "," : "[", i > "expected"
  }
  print "]}"
  print "]" > "expected"
}' > feed
gives_in_time expected variants.map feed --compact

# A list is looked up in itself, and the first of a brand's many products is the answer.
cat > brands.map <<'END'
feed json { produtos: [{ marca: text, preco: number }] }
output [for p in produtos: first(for q in produtos if q.marca == p.marca: q.preco)]
END
awk 'BEGIN {
  printf "{\"produtos\":["
  for (i = 0; i < 200000; i++) {
    printf "%s{\"marca\":\"m%d\",\"preco\":%d}", i ? "," : "", i % 10, i % 997 + 1
    printf "%s%d", i ? "," : "[", i % 10 + 1 > "expected"
  }
  print "]}"
  print "]" > "expected"
}' > feed
gives_in_time expected brands.map feed --compact
