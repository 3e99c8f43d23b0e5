#!/bin/sh
# Measures the built program's peak memory on feeds of 40 MB or more. None may take 4 MB more than
# a tiny feed does, so keeping a tenth of the input, or of the output, fails.
set -eu
examples=$(dirname "$0")/../examples
margin_kb=4096

if ! env time -f %M -o peak true 2> err; then
  echo "it needs GNU time" > "$SKIP_FILE"
  exit 0
fi

# Converts standard input. Leaves the output in `out`, the exit code in $code and the peak in $kb.
measure() {
  code=0
  env time -f %M -o peak "$PROGRAM" convert "$@" > out 2> err || code=$?
  kb=$(tail -n 1 peak)
}

measure "$examples/shop.map" < "$examples/shop.json"
limit=$((kb + margin_kb))

# Takes a name for the case, the exit code that it should have, and the arguments of `convert`.
stays_small() {
  name=$1 wanted=$2
  shift 2
  measure "$@"
  if [ "$code" != "$wanted" ] || [ "$kb" -gt "$limit" ]; then
    echo "$name: exit code $code and $kb KB, but expected $wanted and at most $limit KB" >&2
    cat err >&2
    exit 1
  fi
}

# Prints the first argument, 40 MB of the second, and the third.
padded() {
  printf %s "$1"
  yes "$2" | tr -d '\n' | head -c $((40000000 / ${#2} * ${#2}))
  printf %s "$3"
}

# A padded feed has to give the same output as an empty one.
passes_over() {
  mapping=$examples/$1 empty=$2
  shift 2
  echo "$empty" | "$PROGRAM" convert "$mapping" > expected
  padded "$@" | stays_small "$1$2...$3" 0 "$mapping"
  cmp expected out
}

json() { passes_over shop.map '{}' "$@"; }
xml() { passes_over catalog.map '<catalogo/>' "$@"; }
refused_json() { padded "$@" | stays_small "$1$2...$3" 1 "$examples/shop.map"; }
refused_xml() { padded "$@" | stays_small "$1$2...$3" 1 "$examples/catalog.map"; }

json '' ' ' '{}'
json '{}' ' ' ''
json '{"loja":' ' ' 'null}'
json '{"produtos":[{"descricao":"' 'text \n' '"}]}'
json '{"produtos":[{"nome":"N","descricao":"' 'text ' '"}]}'
json '{"' key '":1}'
json '{"other":' 1 '}'
json '{"other":[' '{"a":[1,"b"]},' 'null]}'
json '{' '"other":true,' '"loja":null}'

xml '' ' ' '<catalogo/>'
xml '<catalogo/>' ' ' ''
xml '<catalogo/>' ' <!-- a --> <?b c?>' ''
xml '<?xml version="1.' 0 '"?><catalogo/>'
xml '<?xml encoding="UTF&#' 0 '45;8"?><catalogo/>'
xml '<?other ' text '?><catalogo/>'
xml '<!DOCTYPE catalogo [' '<!ENTITY a "b">' ']><catalogo/>'
xml '<!--' text '--><catalogo/>'
xml '<catalogo' ' ' '/>'
xml '<catalogo other="' text '"/>'
xml '<catalogo>' 'text &amp; ' '<other/></catalogo>'
xml '<!DOCTYPE c><catalogo>' 'text &amp; ' '<other/></catalogo>'
xml '<!DOCTYPE c><catalogo>&' name '<other/></catalogo>'
xml '<catalogo><![CDATA[' text ']]><other/></catalogo>'
xml '<catalogo>' ' ' '</catalogo>'
xml '<catalogo><![CDATA[' ' ' ']]></catalogo>'
xml '<catalogo><other>' text '</other></catalogo>'
xml '<catalogo><other>' '<a b="c">some text</a>' '</other></catalogo>'
refused_xml '<catalogo>' 'text &amp; ' '</catalogo>'
refused_xml '<catalogo><![CDATA[' text ']]></catalogo>'
refused_xml '<!DOCTYPE c><catalogo>&' name ';<other/></catalogo>'
refused_xml '<catalogo/>' text ''
refused_xml '<catalogo/>&' name ';'
refused_xml '<catalogo/><![CDATA[' ' ' ']]>'
refused_xml '<?xml encoding="' name '"?><catalogo/>'
refused_xml '<?xml encoding="' '&amp;' '"?><catalogo/>'
refused_xml '<catalogo>' '<a>' ''
refused_xml '<catalogo><' name '/></catalogo>'
refused_json '{"other":' '[' ''
refused_json '{"other":' '{"":' ''

# Takes a mapping and a feed that has nothing in it which the mapping uses, and makes each of the
# feed's bytes in turn 8 MB long. That often damages the feed, so it may be converted or refused.
stretched() {
  printf %s "$2" | "$PROGRAM" convert "$examples/$1" > expected
  before= after=$2
  while [ -n "$after" ]; do
    byte=${after%"${after#?}"} after=${after#?}
    octal=$(printf '\\%03o' "'$byte")
    { printf %s "$before"; head -c 8000000 /dev/zero | tr '\0' "$octal"; printf %s "$after"; } > feed
    measure "$examples/$1" feed
    if [ "$code" -gt 1 ] || [ "$kb" -gt "$limit" ]; then
      echo "$before$byte...: exit code $code and $kb KB, but the limit is $limit KB" >&2
      exit 1
    fi
    [ "$code" = 1 ] || cmp expected out
    before=$before$byte
  done
}

stretched shop.map '{ "k\u00e9" : [-1.5e1, {"k": true}], "produtos": [{"descricao": "a\n"}] }'
stretched catalog.map '<?xml v="1" encoding="UTF&#x02d;8"?> <!DOCTYPE c [<?i j?><!E "e"><!--c-->]>'\
'<catalogo a = "&e;">t&#1;<![CDATA[ d]]><?i j?><!--c--><e a="v"><f/></e ></catalogo> '

# The most that the limits allow, with names whose every byte takes three once it's decoded.
name=$(head -c 1000 /dev/zero | LC_ALL=C tr '\0' '\200')
{
  echo '<?xml version="1.0" encoding="Windows-1252"?><catalogo>'
  yes "<$name>" | head -n 999
  yes "</$name>" | head -n 999
  echo '</catalogo>'
} | stays_small "the longest names at every level" 0 "$examples/catalog.map"

# Many products, with fields that are held for a while, totals, and an output as large as the feed.
product='{"nome":"Cafeteira Italiana de Aluminio","variantes":[{"sku":"A","preco":"1,50"},{"sku":"B","preco":2}],"marca":"M"},'
padded '{"produtos":[' "$product" '{}]}' > feed
stays_small "JSON products" 0 "$examples/shop.map" < feed
[ "$(grep -c '"cents"' out)" = $((40000000 / ${#product} * 2)) ]
mv out expected
stays_small "JSON products, from a file to a file" 0 "$examples/shop.map" feed --out saved
cmp expected saved

product='<produto sku="S"><nome>Rede</nome><preco moeda="USD">1.5</preco><estoque>2</estoque><ativo>1</ativo></produto>'
padded '<catalogo>' "$product" '</catalogo>' | stays_small "XML products" 0 "$examples/catalog.map"
[ "$(grep -c '"stock": 2' out)" = $((40000000 / ${#product})) ]

# Held rows can give far more output than they take up, all of it from one event.
echo 'feed json { xs: [text] } output [for a in xs for b in xs: a + b]' > pairs.map
awk 'BEGIN { printf "{\"xs\":["; for (i = 1; i < 1000; i++) printf "\"%020d\",", i; print "\"\"]}" }' |
  stays_small "pairs of held rows" 0 pairs.map
[ "$(wc -l < out)" -eq 1000002 ]

# --lines holds no entries back, whether they're many, or come from one event, or one is long.
padded '[' '{"sku":"A"},' '{}]' > feed
echo 'feed json [{ sku: text }] output feed' > lines.map
stays_small "lines" 0 lines.map feed --lines
[ "$(wc -l < out)" -eq $((40000000 / 12 + 1)) ]
mv out expected
stays_small "lines, to a file" 0 lines.map feed --lines --out saved
cmp expected saved
echo 'feed json [{ sku: text }] output [feed]' > line.map
stays_small "one long line" 0 line.map feed --lines
[ "$(wc -l < out)" -eq 1 ]
awk 'BEGIN { printf "{\"xs\":["; for (i = 1; i < 1000; i++) printf "\"%020d\",", i; print "\"\"]}" }' |
  stays_small "lines of held rows" 0 pairs.map --lines
[ "$(wc -l < out)" -eq 1000000 ]

# Items that are set aside take no memory, even with --whole, and neither does their report.
sed 's/allow 50%//' "$examples/checked.map" > checked.map
bad='{"nome":"N","variantes":[{"preco":"1"},{"preco":"sob consulta"}],"sku":"A"},{"variantes":[{"preco":1}]},'
padded '{"produtos":[' "$bad" '{"nome":"N"}]}' > feed
stays_small "items set aside" 3 checked.map feed
[ "$(wc -l < err)" -eq $((40000000 / ${#bad} * 2)) ]
stays_small "items set aside, with --whole" 3 checked.map feed --whole --rejects rejects
cmp err /dev/null
[ "$(wc -l < rejects)" -eq $((40000000 / ${#bad} * 2)) ]

# Nor does a list that's only checked and counted, or the rest of an item that's unreadable.
padded '{"produtos":[{"nome":"N","variantes":[' '{"preco":"1,50"},' '{"preco":1}]}]}' |
  stays_small "one product's variants" 0 checked.map
echo 'feed xml "c" { p: [{ name: text, tag: [text] }] } check p in p {} output p' > tags.map
padded '<c><p/><p><tag>&x;</tag>' '<tag>text</tag>' '</p></c>' |
  stays_small "tags after a bad one" 3 tags.map
padded '<c><p/><p><name>&x;' 'text ' '</name></p></c>' | stays_small "the rest of a bad text" 3 tags.map
padded '{"produtos":[{"nome":"N"},{"nome":["' 'text ' '"]}]}' |
  stays_small "a value of the wrong shape" 3 checked.map

# The measure itself has to notice a feed that's kept.
padded '{"loja":"' text '"}' > feed
measure "$examples/shop.map" feed
[ "$kb" -gt "$limit" ]
