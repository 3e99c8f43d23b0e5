#!/bin/sh
# Tests the output and exit codes of the built program, $PROGRAM. It runs in an empty folder.
set -eu
examples=$(dirname "$0")/../examples

check() {
  "$PROGRAM" convert "$examples/$1" "$examples/$2" --compact > streamed
  "$PROGRAM" convert "$examples/$1" --compact --whole < "$examples/$2" > whole
  cmp streamed whole
  echo "$3" | diff - streamed
}

check shop.map shop.json '{"offers":[{"title":"Serra Alta Café Torrado","sku":"CT-250","cents":2490},{"title":"Máquina de Espresso","sku":"ME-220","cents":129900}],"seller":"Casa do Café"}'
check catalog.map catalog.xml '{"seller":"Armazém Nordeste","products":[{"sku":"RD-01","name":"Rede de Algodão","category":"Casa & Jardim","price":{"amount":35.5,"currency":"USD"},"stock":15},{"sku":"CJ-02","name":"Castanha de Caju","category":null,"price":{"amount":42,"currency":"BRL"},"stock":0}],"received":3}'

"$PROGRAM" compile "$examples/shop.map" > out 2> err
grep -qF 'on value produtos[].marca' out
grep -qF 'shop.map:13: warning: memory grows' err

code=0
head -c 300 "$examples/shop.json" | "$PROGRAM" convert "$examples/shop.map" > out 2> err || code=$?
[ "$code" = 1 ]
grep -qF 'the feed ends' err

# A simulated standard input is never a file, so this can't be tried in src/main.tests.
cp "$examples/shop.json" feed.json
code=0
"$PROGRAM" convert "$examples/shop.map" --out feed.json < feed.json 2> err || code=$?
cmp "$examples/shop.json" feed.json
[ "$code" = 2 ]
grep -qF 'is one of the inputs' err

# Another file may still be replaced.
"$PROGRAM" convert "$examples/catalog.map" --compact --out feed.json < "$examples/catalog.xml"
cmp streamed feed.json
