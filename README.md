# feedmap

`feedmap` converts a seller's catalog into the JSON that a marketplace wants. It's for integrators
whose sellers send enormous JSON or XML feeds, each arranged in its own way, and too large to load.

You write a *mapping*, which declares the order of the seller's fields, and describes the output as
if the whole catalog were in memory. `feedmap` then converts the feed in one pass, and holds on to a
field only if it comes too early.

## A first example

Build the command, and convert the small feed in examples/shop.json:

    $ stet build -o tmp/feedmap
    $ tmp/feedmap convert examples/shop.map examples/shop.json
    {
      "offers": [
        {
          "title": "Serra Alta Café Torrado",
          "sku": "CT-250",
          "cents": 2490
        },
        {
          "title": "Máquina de Espresso",
          "sku": "ME-220",
          "cents": 129900
        }
      ],
      "seller": "Casa do Café"
    }

The feed has a shop with two products, and the mapping makes an offer of each variant that has a
price above zero. This is examples/shop.map:

    feed json {
      loja: text
      produtos: [{
        nome: text
        descricao: text
        variantes: [{ sku: text, preco: comma_number }]
        marca: text
      }]
    }

    output {
      offers: [for p in produtos for v in p.variantes if v.preco > 0: {
        title: trim((p.marca ?? "") + " " + p.nome)
        sku: v.sku
        cents: v.preco * 100
      }]
      seller: loja
    }

To see what has to be held, run `tmp/feedmap compile examples/shop.map`. It prints the *handlers*
that run as each part of the feed opens, arrives or closes. Here each offer needs the brand, which
comes after the variants, so these are among them:

    on close produtos[].variantes[]
      if $test
        keep ($sku, $preco) in $variantes
      drop $sku $preco $test

    on value produtos[].marca
      for v in $variantes
        write { "title": trim(((value ?? "") + " ") + $nome)
        write "sku": v.$sku
        write "cents": v.$preco * 100
        write }
      drop $nome $variantes

It warns that memory grows with the variants of one product, because `produtos[].marca` comes later
in the feed. A 350 MB feed of a million such products converts in 2 seconds and under 2 MB of
memory, where `--whole` takes 2.4 GB.

In a listing, `$name` is a holding area, and `keep` adds a row to one. The handler of a missing field
runs too, with `value` missing, as soon as the feed has gone past its place. Commas are implied.

## Converting a feed

`feedmap convert MAPPING FEED` prints the output, and reads standard input if there's no `FEED`.
examples/catalog.map and examples/catalog.xml are a mapping and a feed in XML.

- `--compact` writes the output on one line, and `--lines` writes one entry to a line.
- `--out FILE` saves the output, but only if all of it converts.
- `--rejects FILE` saves the report of the items that a check sets aside.
- `--whole` loads the feed first and evaluates the mapping directly, for comparison. It takes fields
  in any order, except within a checked item. Without it, a feed that's out of order is refused.

The exit code is 1 for a mistake in the mapping or the feed, 2 for a wrong command line or a file that
can't be read or written, and 3 if the output is complete but a check set some items aside.

## The mapping language

**The feed** starts with `feed json` or `feed xml "root-element"`, and lists its fields in the order
that they arrive. A field is `text`, `number`, `comma_number` (as in 1.234,56), `flag`, a record
`{ … }` or a list `[ … ]`. Any field may be missing, and those that you don't need can be left out.
Quote a name that isn't a word, as in `"g:price"`. In XML, a list is an element that repeats, `@id`
is an attribute, and `#text` is the text of an element that has attributes.

**The output** is an object or a list. `//` starts a comment.

| Write | For |
|-|-|
| `{ key: x, other: y }`, `[x, y]` | Objects and lists. An object's commas are optional. |
| `loja`, `p.nome`, `feed."g:id"` | A field. `feed` is the root. A record or a list is copied with all that's declared in it. |
| `[for p in produtos if c: x]` | An entry for each item that passes. More `if`s and `for`s can follow. |
| `if c then x else y` | A choice between values, objects or lists |
| `"text"`, `1.5`, `true`, `null` | Constants |
| `or`, `and`, `not`, `== != < <= > >=`, `??`, `+ -`, `* /` | Operators, from loosest to tightest. `a ?? b` is b if a is missing, and `+` also joins texts. |
| `has(x)`, `text(x)`, `round(n, 2)` | Whether x is there, x as a text, and rounding |
| `upper(t)`, `lower(t)`, `trim(t)`, `contains(t, part)`, `replace(t, old, new)` | Texts |
| `count`, `sum`, `min`, `max`, `first`, `last`, `any`, `all` | Summaries of a list or a loop, as in `count(produtos)` or `sum(for v in p.variantes: v.preco)` |
| `join(p.tags, ", ")` | A summary that joins texts |

A missing text, number or flag is written as `null`, a missing list is empty, and a copy of a missing
record is an object of nulls. In XML, `<nome/>` and an element with `xsi:nil` aren't missing texts:
they give an empty text, which `has` passes. NOTES.md has the finer rules.

## Setting bad items aside

Between its feed and its output, a mapping may have checks. This one is from examples/checked.map:

    check p in produtos {
      id p.sku
      require has(p.nome) else "no name"
      require all(for v in p.variantes: v.preco > 0) else "free"
      allow 50%
    }

Each line is optional, they come in this order, and only `require` repeats. The list can't be inside
another, and has one check at most. `id` names a scalar field of the item, and a condition can't use
a field outside the item. Whatever a check names counts as used.

An item is set aside if a condition is false or missing, or if it's unreadable: a used field has the
wrong type or shape, isn't valid text, or comes twice or out of order, even with `--whole`. The
output is then what it would be without that item. Broken syntax, a cut feed, the two limits below and
a bad value outside the checked items still refuse the feed.

Each item that's set aside gets a line on standard error, or else in the `--rejects FILE`. The
second product in examples/checked.json has no name and is free, so this exits with 3:

    $ tmp/feedmap convert examples/checked.map examples/checked.json --compact --rejects tmp/rejects
    [{"sku":"A","name":"Rede de Algodão","variants":1},{"sku":"C","name":"Copo","variants":2}]
    $ cat tmp/rejects
    {"list":"produtos","item":2,"id":"B","field":null,"reasons":["no name","free"]}

`item` counts from 1 over all of the list's items, and `id` is null if it's missing, unreadable or not
asked for. For an unreadable item, `field` and `reasons` give its first problem. The file is replaced
even if the report is empty or the feed is refused, and it can't be an input or the `--out` file.

If `--out` or `--rejects` is given, the output and the report can't go to the same file or pipe. So
`--rejects f > f` and `--out f 2> f` are wrong command lines: the feed isn't read, and no file is
replaced. A mapping with no check only has a report if `--rejects` is given.

So that a bad feed can't wipe a catalog, it's refused if a checked list keeps no item, even because
it's empty or missing, or if more than the `allow`ed share of its items is set aside. Without a check,
an error page such as `{"error":"rate limit"}` converts as an empty catalog. Even with one, only a
`require` catches a field that the seller has renamed, or an item that's `null`.

What the output needs of an item is held until the item closes and is judged. `compile` warns if
that includes one of the item's own lists.

## One entry to a line

If the mapping's output is a list, `convert --lines` writes JSON Lines. Each entry of that list is
written as `--compact` would write it, and is followed by a line feed:

    $ tmp/feedmap convert examples/checked.map examples/checked.json --lines --rejects tmp/rejects
    {"sku":"A","name":"Rede de Algodão","variants":1}
    {"sku":"C","name":"Copo","variants":2}

Only the outermost list is cut into lines, and an entry may be of any kind. An empty list gives no
lines, so `--out` saves an empty file. `--compact` beside it changes nothing, and the other options,
the report and the exit codes are as they are without it. If the output is an object, `--lines` is a
wrong command line.

Split the lines only at line feeds. U+0085 and U+2028 are written raw, and some readers take those
for line breaks too.

Lines that have been printed can't be taken back. So if the feed is refused, a `[` with no line feed
follows them, and the last line isn't JSON. An import that mustn't act on part of a feed should wait
for the exit code, or use `--out FILE`.

## Lookups, and what's slow

To look something up, write `first(for c in categorias if c.id == p.categoria: c.nome)`. Filters
with one of the item's own fields on one side of `==` use an index, as many as are joined by `and`
or `if`. Any other goes through every item that those leave.

The index reaches into an item's own lists, so
`first(for p in produtos for v in p.variantes if v.sku == e.sku: p.nome)` goes straight to the
product. With filters on two lists that are side by side in a product, only the first one's narrow
down the products. `first`, `any` and `all` stop at the item that settles them.

These can still take minutes on a large feed.
- `--whole` has no index and never stops early, so it's slow on any large lookup.
- A search with no index, such as `first(for c in categorias if contains(p.nome, c.nome): c.id)`, is
  made for every product, even those that a filter drops. It's only quick if the match comes early.
- Other summaries go through all their matches each time that they're used, as in
  `p.preco / max(for q in produtos if q.marca == m.id: q.preco)`. That includes `last`.
- `p.imagem ?? logo` and `has(logo)` copy a long top-level text for every product.
  `if has(p.imagem) then p.imagem else logo` doesn't.
- `any(for b in bloqueados: b == p.sku)` has no filter, and so no index. Write
  `any(for b in bloqueados if b == p.sku: true)`.
- `for p in produtos for l in lojas if p.destaque` tests the product once for each shop. Put the `if`
  before the second `for`.
- One price with thousands of decimal places slows down a whole `sum`.
- `first` can have to go through many matches whose entry is missing, as when that's `q.a ?? q.b`
  and they have neither. It skips those that lack a plain `q.a`, or one that's used in arithmetic.

## Limits

Two limits hold in used and unused fields alike, and a feed that goes over either is refused:
- A feed may nest 1,000 levels deep. The root is level 1, and each XML element, even an empty one,
  is a level, as is each JSON object or list.
- The name of an XML element, attribute or instruction may have 1,000 bytes, counted as they are in
  the feed, with any prefix. JSON keys have no limit.

There are limits on how a feed is written too:
- JSON is only read as UTF-8. A used value that isn't UTF-8 refuses the feed. So does a key that
  isn't, if the mapping uses a field of the same object whose name isn't ASCII, such as `"preço"`.
  A key that's written as `"pre\udce7o"`, with half a surrogate pair, is passed over as undeclared.
- XML's declared encoding is believed. If a feed says that it's ISO-8859-1 but is in UTF-8, with no
  byte order mark, `Café` becomes `CafÃ©` and `<preço>` is missing.
- Entities aren't expanded, apart from XML's own five and character references. Any other refuses
  the feed if it's in a used value. After a DOCTYPE, it also does if it's directly in a record of
  which an element is used, since it could stand for a product or a field.

In a checked item, such a value, key or entity only sets the item aside.

## What's proved, and what's tested

None of the five rules below is proved from feed to output. Each is tested, and has the proved parts
that are listed under it. That a mapping's text and a feed's bytes are read rightly is only tested.

An *area* is a holding area, as `compile` prints it. It holds a field, a running total, the result of
a condition, or *rows*: the fields that are kept from each item of a list.

**Streaming gives the same bytes as `--whole`.** It's proved that:
- A running total gives the same `count`, `sum`, `min`, `max`, `first`, `last`, `any`, `all` or
  `join` as `--whole` works out from the same entries. Both add and compare with the same functions.
  That the right entries are added, and the total is read at the right time, is only tested.
- A lookup's index finds exactly the held rows whose keys are `==` to the wanted values, and which
  have the fields that it's told to require, each once and in their order. A key may be in a row
  inside them. Which rows are kept, which keys are looked up and which fields are required is only
  tested.
- Once a `first`, `any` or `all` counts as settled, no other entry could change it. That a loop stops
  only then is only tested.
- The compiler never plans to read a field before its place in the feed, or from another field's
  area. That the handlers follow this plan, and find the right item's value there, is only tested.

**Nothing leaks from one product into the next.** It's proved, of streaming, that:
- A field's area belongs to the innermost list that the field is declared in. An area of rows belongs
  to the list around the one that's held, or else to the whole feed.
- Whatever the handlers do, a list's areas are emptied when an item closes, and are still empty when
  the next one opens.
- A loop over held rows keeps none of them once it has ended.
- Emptying one list's areas, or storing in one area, changes no other area.

That the areas for totals and conditions belong to the right list is only tested. It's checked at run
time that nothing is stored in an area unless its list has an item open, and that an item never opens
before the last has closed.

**Nothing of an item that's set aside reaches the output.** It's proved that:
- Once an item is found unreadable, the rest of it is marked to be skipped, and it gets a line for
  the report when it closes.
- Discarding an unreadable item empties the areas of every list. It changes neither the whole feed's
  areas nor the output.
- An item that's judged or reported is counted once, and as kept exactly if it gets no line.
- By those counts, a feed passes its checks exactly if each checked list has kept an item and lost no
  more than its share, with nothing rounded.

Finding the items that are unreadable or fail a `require` is only tested. So are what the report
says, that both modes act on these decisions, and that an item changes nothing outside itself until
it has been judged.

**Unused fields are never held.** It's proved that:
- A scalar or a list counts as used exactly if the output or a check mentions it, and a record
  exactly if one of its fields is used.
- An unused field gets no area, and is never given to the function that turns a feed's text into a
  value.

That none of the skipped bytes stay in memory is only measured, as below.

**The lines, joined by commas and put in brackets, are the `--compact` line.** It's proved that the
code that writes JSON, given the same list both ways, ends each entry with a line feed and otherwise
differs only by the list's own brackets and commas. That proof trusts the same code to tell where an
entry ends, which is only tested. So are that an entry has no line feed inside it, that the command
gives the same list both ways, and that a refused feed's lines end with a `[`.

**Also proved:**
- Adding, negating, multiplying and ordering numbers is exact. Reading, writing, dividing and
  rounding them, `==` on them, and that each operator does the right one of these, are only tested.
- There are as many warnings as there are areas for rows or joined texts. That each is printed, and
  what it says, is only tested.

**Tested** on random declarations, mappings and feeds, which include copies of records and lists,
XML's attributes and `#text`, comma numbers, nulls, and a list as the root:
- Streaming gives the same bytes as `--whole`, and XML the same as JSON. The two modes share the
  parser, the readers, the operators and the writer. Those have tests of their own, and a copy of a
  whole feed is compared with the data that it was made from.
- Lookups through nested lists, with keys at each level, give the same bytes in both modes.
- In both modes, each of the `--lines` is JSON, and joined they're the `--compact` output. With
  checks, the report is the same too.
- A product comes out the same as if it were the only one in the feed.
- A field that the mapping's text doesn't mention is never reported by the JSON reader, or held.
- With no warning, no area ever holds rows or a joined text.
- Each area is dropped by the last handler that can read it, with checks or without.
- With two checked lists of spoiled items, both modes give the output of the feed without the bad
  items, and the report that's worked out by mapping each item alone with no check.
- After each event, the texts that are held are exactly those that the output needs and can't write
  yet, except that a list's first item may wait with the rest. That's tried on feeds with no field
  missing, and on mappings of copies, loops, `+`, `count`, and conditions that are just a flag.
- A JSON or XML feed that's out of order is refused or converted correctly, and one that's cut short
  is refused. The output of a refused feed isn't valid JSON.

The XML reader is also compared with XML's grammar, on a sample with each stretch cut out and with
stray characters at each place. Damage that leaves a feed well formed can't be noticed.

Refusing XML text where a record's elements are used, half a surrogate pair, and a feed that's over
a limit are only tested too: on each pair of kinds of content in a record, on each run of three
escapes, and on both sides of each limit. So is refusing a JSON key that isn't UTF-8, or an entity,
which is tried on each pair of kinds of content, in each kind of record.

Keeping the output and the report apart is only tested, by test/destinations.sh, which sends them to
each pair of places by each route. test/lookups.sh times some twenty ways of writing a lookup, on
80,000 products.

**Measured** by test/memory.sh, which needs GNU time: the built program's peak memory stays within
4 MB of a tiny feed's, with 40 MB of blanks, comments or unused fields, and with 40 MB of products
or of output, with `--lines` or without, or of items that are set aside. So it does with the longest
names at every level, with a feed that's far over either limit, and with any one byte of a sample of
unused markup repeated for 8 MB.
