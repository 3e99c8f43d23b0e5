#!/bin/sh
# Tests the output and exit codes of the built program, $PROGRAM. It runs in an empty folder.
# destinations.sh tries each way of sending the output and the report to the same place.
set -eu
examples=$(dirname "$0")/../examples

# Takes the exit code that the program should have, and its arguments. A caller may redirect
# standard error, so a wrong code is reported on a copy of it.
exec 4>&2
exits_with() {
  wanted=$1 code=0
  shift
  "$PROGRAM" "$@" || code=$?
  [ "$code" = "$wanted" ] || { echo "$*: exit code $code, and not $wanted" >&4; exit 1; }
}

check() {
  "$PROGRAM" convert "$examples/$1" "$examples/$2" --compact > streamed
  "$PROGRAM" convert "$examples/$1" --compact --whole < "$examples/$2" > whole
  cmp streamed whole
  echo "$3" | diff - streamed
}

check shop.map shop.json '{"offers":[{"title":"Serra Alta Café Torrado","sku":"CT-250","cents":2490},{"title":"Máquina de Espresso","sku":"ME-220","cents":129900}],"seller":"Casa do Café"}'
check catalog.map catalog.xml '{"seller":"Armazém Nordeste","products":[{"sku":"RD-01","name":"Rede de Algodão","category":"Casa & Jardim","price":{"amount":35.5,"currency":"USD"},"stock":15},{"sku":"CJ-02","name":"Castanha de Caju","category":null,"price":{"amount":42,"currency":"BRL"},"stock":0}],"received":3}'

# README.md shows this report.
exits_with 3 convert "$examples/checked.map" "$examples/checked.json" --compact > out 2> err
echo '[{"sku":"A","name":"Rede de Algodão","variants":1},{"sku":"C","name":"Copo","variants":2}]' | diff - out
echo '{"list":"produtos","item":2,"id":"B","field":null,"reasons":["no name","free"]}' | diff - err

"$PROGRAM" compile "$examples/shop.map" > out 2> err
grep -qF 'on value produtos[].marca' out
grep -qF 'shop.map:13: warning: memory grows' err

head -c 300 "$examples/shop.json" | exits_with 1 convert "$examples/shop.map" > out 2> err
grep -qF 'the feed ends' err

# A simulated standard input is never a file, so this can't be tried in src/main.tests.
cp "$examples/shop.json" feed.json
exits_with 2 convert "$examples/shop.map" --out feed.json < feed.json 2> err
cmp "$examples/shop.json" feed.json
grep -qF 'is one of the inputs' err

# Another file may still be replaced.
"$PROGRAM" convert "$examples/catalog.map" --compact --out feed.json < "$examples/catalog.xml"
cmp streamed feed.json

# --rejects can't name the feed or the --out file in a roundabout way either.
cat > m.map <<'END'
feed json [number] check n in feed { id n require n > 0 else "free" } output feed
END
echo '[1, 0]' > feed.json
mkdir folder
ln -s folder linked
ln -s new.json dangling
for files in feed.json 'linked/new.json --out folder/new.json' 'dangling --out new.json' \
  'new.json --out dangling' 'folder/../new.json --out new.json'; do
  exits_with 2 convert m.map --rejects $files < feed.json > out 2> err
  grep -qF -e '--rejects is' err
done
[ ! -e new.json ]
[ ! -e folder/new.json ]

# An item mustn't be set aside without a word, so a report that's lost stops the run.
if [ -c /dev/full ]; then
  exits_with 2 convert m.map feed.json --out new.json 2> /dev/full
  [ ! -e new.json ]
fi

exits_with 3 convert m.map feed.json --compact --out new.json --rejects folder/rejects
echo '[1]' | diff - new.json
echo '{"list":"feed","item":2,"id":0,"field":null,"reasons":["free"]}' | diff - folder/rejects

# An --out that's a pipe or a descriptor can't be taken back, so a refused feed's lines have to end
# with one that isn't JSON there too. The counts end on either side of a full buffer.
echo 'feed json [number] output feed' > m.map
for count in 0 2 12773 12774 100000; do
  { echo '['; seq -s , "$count"; } > feed.json
  { seq "$count"; printf '['; } > expected
  "$PROGRAM" convert m.map feed.json --lines --out /dev/fd/3 3>&1 2> err | tr -d ' ' | cmp expected -
  exits_with 1 convert m.map feed.json --lines --out /dev/fd/3 3> out 2> err
  tr -d ' ' < out | cmp expected -
done

# So do the lines of a feed that can't be read.
exits_with 2 convert m.map --lines < folder > out 2> err
printf '[' | cmp - out
