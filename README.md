# feedmap

`feedmap` converts a seller's catalog into the JSON that a marketplace wants. It's for integrators
whose sellers send enormous JSON or XML feeds, each arranged in its own way, and too large to load.

You write a *mapping*, which declares the order of the seller's fields, and describes the output as
if the whole catalog were in memory. `feedmap` then converts the feed in one pass, and holds on to a
field only if it comes too early.

## A first example

Build the command, and convert the small feed in examples/shop.json:

    $ stet build -o tmp/feedmap
    $ tmp/feedmap convert examples/shop.map examples/shop.json
    {
      "offers": [
        {
          "title": "Serra Alta Café Torrado",
          "sku": "CT-250",
          "cents": 2490
        },
        {
          "title": "Máquina de Espresso",
          "sku": "ME-220",
          "cents": 129900
        }
      ],
      "seller": "Casa do Café"
    }

The feed has a shop with two products, and the mapping makes an offer of each variant that has a
price above zero. This is examples/shop.map:

    feed json {
      loja: text
      produtos: [{
        nome: text
        descricao: text
        variantes: [{ sku: text, preco: comma_number }]
        marca: text
      }]
    }

    output {
      offers: [for p in produtos for v in p.variantes if v.preco > 0: {
        title: trim((p.marca ?? "") + " " + p.nome)
        sku: v.sku
        cents: v.preco * 100
      }]
      seller: loja
    }

To see what has to be held, run `tmp/feedmap compile examples/shop.map`. It prints the *handlers*
that run as each part of the feed opens, arrives or closes. Here each offer needs the brand, which
comes after the variants, so these are among them:

    on close produtos[].variantes[]
      if $test
        keep ($sku, $preco) in $variantes
      drop $sku $preco $test

    on value produtos[].marca
      for v in $variantes
        write { "title": trim(((value ?? "") + " ") + $nome)
        write "sku": v.$sku
        write "cents": v.$preco * 100
        write }
      drop $nome $variantes

It warns that memory grows with the variants of one product, because `produtos[].marca` comes later
in the feed. A 350 MB feed of a million such products converts in 2 seconds and under 2 MB of
memory, where `--whole` takes 2.4 GB.

In a listing, `$name` is a holding area, and `keep` adds a row to one. The handler of a missing field
runs too, with `value` missing, as soon as the feed has gone past its place. Commas are implied.

## Converting a feed

`feedmap convert MAPPING FEED` prints the output, and reads standard input if there's no `FEED`.
examples/catalog.map and examples/catalog.xml are a mapping and a feed in XML.

- `--compact` writes the output on one line, and `--lines` writes one entry to a line.
- `--out FILE` saves the output, but only if all of it converts.
- `--rejects FILE` saves the report of the items that a check sets aside.
- `--whole` loads the feed first and evaluates the mapping directly, for comparison. It takes fields
  in any order, except within a checked item. Without it, a feed that's out of order is refused.

The exit code is 1 for a mistake in the mapping or the feed, 2 for a wrong command line or a file that
can't be read or written, and 3 if the output is complete but a check set some items aside.

## The mapping language

**The feed** starts with `feed json` or `feed xml "root-element"`, and lists its fields in the order
that they arrive. A field is `text`, `number`, `comma_number` (as in 1.234,56), `flag`, a record
`{ … }` or a list `[ … ]`. Any field may be missing, and those that you don't need can be left out.
Quote a name that isn't a word, as in `"g:price"`. In XML, a list is an element that repeats, `@id`
is an attribute, and `#text` is the text of an element that has attributes.

**The output** is an object or a list. `//` starts a comment.

| Write | For |
|-|-|
| `{ key: x, other: y }`, `[x, y]` | Objects and lists. An object's commas are optional. |
| `loja`, `p.nome`, `feed."g:id"` | A field. `feed` is the root. A record or a list is copied with all that's declared in it. |
| `[for p in produtos if c: x]` | An entry for each item that passes. More `if`s and `for`s can follow. |
| `if c then x else y` | A choice between values, objects or lists |
| `"text"`, `1.5`, `true`, `null` | Constants |
| `or`, `and`, `not`, `== != < <= > >=`, `??`, `+ -`, `* /` | Operators, from loosest to tightest. `a ?? b` is b if a is missing, and `+` also joins texts. |
| `has(x)`, `text(x)`, `round(n, 2)` | Whether x is there, x as a text, and rounding |
| `upper(t)`, `lower(t)`, `trim(t)`, `contains(t, part)`, `replace(t, old, new)` | Texts |
| `count`, `sum`, `min`, `max`, `first`, `last`, `any`, `all` | Summaries of a list or a loop, as in `count(produtos)` or `sum(for v in p.variantes: v.preco)` |
| `join(p.tags, ", ")` | A summary that joins texts |

A missing text, number or flag is written as `null`, a missing list is empty, and a copy of a missing
record is an object of nulls. In XML, `<nome/>` isn't a missing text, even with `xsi:nil="true"`: it
gives an empty text, which `has` passes. NOTES.md has the finer rules.

## Setting bad items aside

Between its feed and its output, a mapping may have checks. This one is from examples/checked.map:

    check p in produtos {
      id p.sku
      require has(p.nome) else "no name"
      require all(for v in p.variantes: v.preco > 0) else "free"
      allow 50%
    }

Each line is optional, they come in this order, and only `require` repeats. The list can't be inside
another, and has one check at most. `id` names a scalar field of the item, and a condition can't use
a field outside the item. Whatever a check names counts as used.

An item is set aside if a condition is false or missing, or if it's unreadable: a used field has the
wrong type or shape, isn't valid text, or comes twice or out of order, even with `--whole`. The
output is then what it would be without that item. Broken syntax, a cut feed, the two limits below and
a bad value outside the checked items still refuse the feed.

Each item that's set aside gets a line on standard error, or else in the `--rejects FILE`. The
second product in examples/checked.json has no name and is free, so this exits with 3:

    $ tmp/feedmap convert examples/checked.map examples/checked.json --compact --rejects tmp/rejects
    [{"sku":"A","name":"Rede de Algodão","variants":1},{"sku":"C","name":"Copo","variants":2}]
    $ cat tmp/rejects
    {"list":"produtos","item":2,"id":"B","field":null,"reasons":["no name","free"]}

`item` counts from 1 over all of the list's items, and `id` is null if it's missing, unreadable or not
asked for. For an unreadable item, `field` and `reasons` give its first problem. The file is replaced
even if the report is empty or the feed is refused, and it can't be an input or the `--out` file.

If `--out` or `--rejects` is given, the output and the report can't go to the same file or pipe. So
`--rejects f > f` and `--out f 2> f` are wrong command lines: the feed isn't read, and no file is
replaced. A mapping with no check only has a report if `--rejects` is given.

So that a bad feed can't wipe a catalog, it's refused if a checked list keeps no item, even because
it's empty or missing, or if more than the `allow`ed share of its items is set aside. Without a check,
an error page such as `{"error":"rate limit"}` converts as an empty catalog. Even with one, only a
`require` catches a field that the seller has renamed, or an item that's `null`.

What the output needs of an item is held until the item closes and is judged. `compile` warns if
that includes one of the item's own lists.

## One entry to a line

If the mapping's output is a list, `convert --lines` writes JSON Lines. Each entry of that list is
written as `--compact` would write it, and is followed by a line feed:

    $ tmp/feedmap convert examples/checked.map examples/checked.json --lines --rejects tmp/rejects
    {"sku":"A","name":"Rede de Algodão","variants":1}
    {"sku":"C","name":"Copo","variants":2}

Only the outermost list is cut into lines, and an entry may be of any kind. An empty list gives no
lines, so `--out` saves an empty file. `--compact` beside it changes nothing, and the other options,
the report and the exit codes are as they are without it. If the output is an object, `--lines` is a
wrong command line.

Split the lines only at line feeds. U+0085 and U+2028 are written raw, and some readers take those
for line breaks too.

Lines that have been printed can't be taken back. So if the feed is refused, a `[` with no line feed
follows them, and the last line isn't JSON. An import that mustn't act on part of a feed should wait
for the exit code, or use `--out FILE`.

## Lookups, and what's slow

To look something up, write `first(for c in categorias if c.id == p.categoria: c.nome)`. Filters
with one of the item's own fields on one side of `==` use an index, as many as are joined by `and`
or `if`. Any other goes through every item that those leave.

The index reaches into an item's own lists, so
`first(for p in produtos for v in p.variantes if v.sku == e.sku: p.nome)` goes straight to the
product. With filters on two lists that are side by side in a product, only the first one's narrow
down the products. `first`, `any` and `all` stop at the item that settles them.

These can still take minutes on a large feed.
- `--whole` has no index and never stops early, so it's slow on any large lookup.
- A search with no index, such as `first(for c in categorias if contains(p.nome, c.nome): c.id)`, is
  made for every product, even those that a filter drops. It's only quick if the match comes early.
- Other summaries go through all their matches each time that they're used, as in
  `p.preco / max(for q in produtos if q.marca == m.id: q.preco)`. That includes `last`.
- `p.imagem ?? logo` and `has(logo)` copy a long top-level text for every product.
  `if has(p.imagem) then p.imagem else logo` doesn't.
- `any(for b in bloqueados: b == p.sku)` has no filter, and so no index. Write
  `any(for b in bloqueados if b == p.sku: true)`.
- `for p in produtos for l in lojas if p.destaque` tests the product once for each shop. Put the `if`
  before the second `for`.
- One price with thousands of decimal places slows down a whole `sum`.
- `first` can have to go through many matches whose entry is missing, as when that's `q.a ?? q.b`
  and they have neither. It skips those that lack a plain `q.a`, or one that's used in arithmetic.

## Limits

Two limits hold in used and unused fields alike, and a feed that goes over either is refused:
- A feed may nest 1,000 levels deep. The root is level 1, and each XML element, even an empty one,
  is a level, as is each JSON object or list.
- The name of an XML element, attribute or instruction may have 1,000 bytes, counted as they are in
  the feed, with any prefix. JSON keys have no limit.

There are limits on how a feed is written too:
- JSON is only read as UTF-8. A used value that isn't UTF-8 refuses the feed. So does a key that
  isn't, if the mapping uses a field of the same object whose name isn't ASCII, such as `"preço"`.
  A key that's written as `"pre\udce7o"`, with half a surrogate pair, is passed over as undeclared.
- XML's declared encoding is believed. If a feed says that it's ISO-8859-1 but is in UTF-8, with no
  byte order mark, `Café` becomes `CafÃ©` and `<preço>` is missing.
- Entities aren't expanded, apart from XML's own five and character references. Any other refuses
  the feed if it's in a used value. After a DOCTYPE, it also does if it's directly in a record of
  which an element is used, since it could stand for a product or a field.

In a checked item, such a value, key or entity only sets the item aside.

## What's proved, and what's tested

None of the five rules below is proved from feed to output. Each is tested, and parts of each are
proved. That a mapping's text and a feed's bytes are read rightly is only tested.

1. **Streaming gives the same bytes as `--whole`.** It's proved that a running total equals the
   summary that `--whole` makes of the same entries, though both add and compare with the same
   functions, and that a settled `first`, `any` or `all` can't change. An index is proved to find
   exactly the held rows that match its keys and have its required fields, in order. The compiler is
   proved never to plan to read a field too early, or from another field's holding area. Choosing the
   entries, rows, keys and required fields is only tested, and so is that the handlers read the right
   item's values, and read, add and stop at the right times.
2. **Nothing leaks from one product into the next.** It's proved of streaming that the holding areas
   for fields and rows belong to the right list, and that a list's areas are empty from when one item
   closes until the next opens. That the areas for totals and conditions belong to the right list is
   only tested. It's checked at run time that nothing is stored for a list that has no item open.
3. **Nothing of an item that's set aside reaches the output.** It's proved that the rest of an
   unreadable item is marked to be skipped, and that discarding it empties the areas of every list
   and leaves the output alone. An item that's judged or reported is proved to be counted once, and a
   feed to pass exactly if those counts meet its checks. Finding the bad items, what the report says,
   acting on these decisions, and that an item changes nothing before it's judged are only tested.
4. **Unused fields are never held.** It's proved that a field which the mapping doesn't mention gets
   no holding area, and is never given to the function that makes a value of a feed's text. That its
   bytes don't stay in memory is only measured.
5. **The lines, joined by commas and put in brackets, are the `--compact` line.** That's proved of
   the code that writes JSON, given the same list both ways. Where an entry ends, that it has no line
   feed inside it, and that the command gives the same list both ways are only tested.

It's also proved that adding, negating, multiplying and ordering numbers is exact, and that there are
as many warnings as there are areas for rows or joined texts. The rest of arithmetic, which operator
does what, and the printing and wording of the warnings are only tested.

Everything else is only tested, in these ways:
- Random mappings and feeds compare streaming with `--whole`, XML with JSON, lookups with going
  through every item, and checks with a model. They also check that each area is dropped by the last
  handler that can read it, and that the output of a refused feed isn't JSON. The two modes share the
  parser, the readers, the operators and the writer, so those have tests of their own.
- The readers are compared with each format's grammar on short samples, and tried on both sides of
  each limit. Damage that leaves a feed well formed can't be noticed.
- The scripts in test/ run large feeds through the built program, time some twenty ways of writing a
  lookup, and send the output and the report to each pair of places.
- test/memory.sh, which needs GNU time, measures that 40 MB of unused fields, products, output or
  items set aside take at most 4 MB more memory than a tiny feed does.

To check all of it, run `stet prove --thorough` and then `stet test --thorough --scripts`.
