#!/bin/sh
# Pipes large feeds through the built program, and compares the output with what awk works out.
set -eu
examples=$(dirname "$0")/../examples

# Every third product has no brand, so a brand that leaked would show.
awk 'BEGIN {
  printf "{\"loja\":\"L\",\"produtos\":["
  printf "{\"offers\":[" > "expected"
  for (i = 1; i <= 500000; i++) {
    comma = i > 1 ? "," : ""
    printf "%s{\"nome\":\"N%d\",\"descricao\":\"%0100d\",", comma, i, i
    printf "\"variantes\":[{\"sku\":\"A%d\",\"preco\":\"%d,05\"},{\"sku\":\"B\"}]", i, i
    printf "%s}", i % 3 ? ",\"marca\":\"M" i "\"" : ""
    brand = i % 3 ? "M" i " " : ""
    printf "%s{\"title\":\"%sN%d\",\"sku\":\"A%d\",\"cents\":%d05}", comma, brand, i, i, i > "expected"
  }
  print "]}"
  print "],\"seller\":\"L\"}" > "expected"
}' | "$PROGRAM" convert "$examples/shop.map" --compact > out
cmp expected out

# One product in 1,000 has a price that can't be read, and as many have no name.
awk 'BEGIN {
  printf "{\"produtos\":["
  printf "[" > "expected"
  for (i = 1; i <= 500000; i++) {
    printf "%s{%s", (i > 1 ? "," : ""), (i % 1000 == 500 ? "" : "\"nome\":\"N" i "\",")
    printf "\"variantes\":[{\"preco\":\"1\"},{\"preco\":\"%s\"}],\"sku\":\"S%d\"}", i % 1000 ? i : "sob consulta", i
    start = "{\"list\":\"produtos\",\"item\":" i ",\"id\":\"S" i "\",\"field\":"
    price = "produtos[].variantes[].preco"
    if (i % 1000 == 500) print start "null,\"reasons\":[\"no name\"]}" > "report"
    else if (i % 1000 == 0) print start "\"" price "\",\"reasons\":[\"" price " should be a number such as 1.234,56\"]}" > "report"
    else printf "%s{\"sku\":\"S%d\",\"name\":\"N%d\",\"variants\":2}", (i > 1 ? "," : ""), i, i > "expected"
  }
  print "]}"
  print "]" > "expected"
}' > feed
code=0
"$PROGRAM" convert "$examples/checked.map" feed --compact > out 2> err || code=$?
[ "$code" = 3 ]
cmp expected out
cmp report err

# Three million offers, one to a line. Joined again, they're the compact output.
cat > offers.map <<'END'
feed json { produtos: [{ nome: text, variantes: [{ sku: text, preco: comma_number }], marca: text }] }
output [for p in produtos for v in p.variantes: { sku: v.sku, brand: p.marca, price: v.preco }]
END
awk 'BEGIN {
  printf "{\"produtos\":["
  for (i = 1; i <= 1500000; i++) {
    printf "{\"variantes\":[{\"sku\":\"A%d\",\"preco\":\"%d,05\"},{}],\"marca\":\"M\\n\"},", i, i
    printf "{\"sku\":\"A%d\",\"brand\":\"M\\n\",\"price\":%d.05}\n", i, i > "expected"
    print "{\"sku\":null,\"brand\":\"M\\n\",\"price\":null}" > "expected"
  }
  print "{}]}"
}' > feed
"$PROGRAM" convert offers.map feed --lines > out
cmp expected out
printf '[' > joined
paste -s -d , out | tr '\n' ']' >> joined
echo >> joined
"$PROGRAM" convert offers.map feed --compact | cmp joined -
