# feedmap

You declare the order of a seller's fields, and write the output as if the whole catalog were in
memory. `feedmap` compiles that into handlers for opening, value and closing events, with holding
areas for the fields that come too early. Feeds are JSON or XML, and the output is JSON.

    stet build -o tmp/feedmap
    tmp/feedmap compile examples/shop.map                        # the handlers, and any warnings
    tmp/feedmap convert examples/shop.map examples/shop.json     # convert in one pass
    tmp/feedmap convert examples/catalog.map --compact < examples/catalog.xml

`convert --whole` loads the feed first and evaluates the mapping directly, for comparison.
`--out FILE` saves the output only if all of it converts. The exit code is 1 for a mistake in the
mapping or the feed, and 2 for a wrong command line or a file that can't be read or written.

## An example

This is examples/shop.map:

    feed json {
      loja: text
      produtos: [{
        nome: text
        descricao: text
        variantes: [{ sku: text, preco: comma_number }]
        marca: text
      }]
    }

    output {
      offers: [for p in produtos for v in p.variantes if v.preco > 0: {
        title: trim((p.marca ?? "") + " " + p.nome)
        sku: v.sku
        cents: v.preco * 100
      }]
      seller: loja
    }

Each offer needs the brand, which comes after the variants. So `compile` prints, among the rest:

    on close produtos[].variantes[]
      if $test
        keep ($sku, $preco) in $variantes
      drop $sku $preco $test

    on value produtos[].marca
      for v in $variantes
        write { "title": trim(((value ?? "") + " ") + $nome)
        write "sku": v.$sku
        write "cents": v.$preco * 100
        write }
      drop $nome $variantes

It warns that memory grows with the variants of one product, because `produtos[].marca` comes later
in the feed. A 350 MB feed of a million such products converts in 2 seconds and under 2 MB of
memory, where `--whole` takes 2.4 GB.

In a listing, `$name` is a holding area, and `keep` adds a row to one. The handler of a missing field
runs too, with `value` missing, as soon as the feed has gone past its place. Commas are implied.

## The mapping language

**The feed** starts with `feed json` or `feed xml "root-element"`, and lists its fields in the order
that they arrive. A field is `text`, `number`, `comma_number` (as in 1.234,56), `flag`, a record
`{ … }` or a list `[ … ]`. Any field may be missing, and those that you don't need can be left out.
Quote a name that isn't a word, as in `"g:price"`. In XML, a list is an element that repeats, `@id`
is an attribute, and `#text` is the text of an element that has attributes.

**The output** is an object or a list. `//` starts a comment.

| Write | For |
|-|-|
| `{ key: x, other: y }`, `[x, y]` | Objects and lists. An object's commas are optional. |
| `loja`, `p.nome`, `feed."g:id"` | A field. `feed` is the root. A record or a list is copied with all that's declared in it. |
| `[for p in produtos if c: x]` | An entry for each item that passes. More `if`s and `for`s can follow. |
| `if c then x else y` | A choice between values, objects or lists |
| `"text"`, `1.5`, `true`, `null` | Constants |
| `or`, `and`, `not`, `== != < <= > >=`, `??`, `+ -`, `* /` | Operators, from loosest to tightest. `a ?? b` is b if a is missing, and `+` also joins texts. |
| `has(x)`, `text(x)`, `round(n, 2)` | Whether x is there, x as a text, and rounding |
| `upper(t)`, `lower(t)`, `trim(t)`, `contains(t, part)`, `replace(t, old, new)` | Texts |
| `count`, `sum`, `min`, `max`, `first`, `last`, `any`, `all` | Summaries of a list or a loop, as in `count(produtos)` or `sum(for v in p.variantes: v.preco)` |
| `join(p.tags, ", ")` | A summary that joins texts |

To look something up, write `first(for c in categorias if c.id == p.categoria: c.nome)`. A filter
with one of the item's own fields on one side of `==` uses an index, and any other goes through
every held item.

A missing value is written as `null`, and a missing list is empty. NOTES.md has the finer rules.

## What's proved, and what's tested

**Proved**
- When an item such as a product opens, the holding areas that belong to its list are empty. Closing
  it leaves other lists' areas alone, and storing in one area changes no other. That the compiler
  gives each area to the right list is only tested.
- The function that turns a feed's text into a value is never called for a field that's marked as
  unused. The marking is only tested.

**Checked at run time:** nothing is stored in an area unless its list has an item open.

**Tested** on random declarations, mappings and feeds:
- Streaming gives the same bytes as `--whole`, and XML the same as JSON. The two modes share the
  mapping's parser, the readers, the operators and the writer, which have tests of their own.
- A product comes out the same as if it were the only one in the feed.
- A field that the mapping doesn't mention is never in a holding area.
- With no warning, no area ever holds rows or a joined text.
- A feed that's out of order is refused or converted correctly, and one that's cut short is refused.
  The output of a refused feed isn't valid JSON.
- Arithmetic is exact.

That no more is held than has to be is tested on examples, and on every order of four fields.
