# Reviews

## 2027-01-09, of 5ceb66b

I found no wrong answer and no panic. I found three mappings that take minutes where a second would
do.

**Tried**, all on the built program:
- 140,000 random JSON and XML feeds, with random mappings and checks, against a model written from
  README.md. `--compact`, `--lines` and `--lines --whole` matched it in output, report and exit code.
- 65,000 damaged feeds, with a check and without, streamed and `--whole`, beside Python's XML and
  JSON parsers. They differed only as NOTES.md allows.
- Numbers at their limits, odd text, fields named like keywords, and a mapping of 3,000 fields.
- `--out` and `--rejects` as links, pipes, standard streams, a full disk and each other. A feed that's
  replaced or emptied while it's read, a killed run, and two million entries piped into the program
  itself.

### Bugs, worst first
Each run is `feedmap convert MAPPING FEED --compact`, and gives the right output in the end.

**1. Looking up a variant by its SKU takes time for every product.**

    feed json { produtos: [{ nome: text, variantes: [{ sku: text }] }], estoque: [{ sku: text }] }
    output [for e in estoque:
      first(for p in produtos for v in p.variantes if v.sku == e.sku: p.nome)]

- Feed: for i below 50,000, a product `{"nome":"n<i>","variantes":[{"sku":"s<i>"}]}` and a stock
  entry `{"sku":"s<i>"}`.
- Right: under a second. README.md says that a filter with the item's own field on one side of `==`
  uses an index. The same join the other way round, from variants to stock, takes 0.09 s.
- Seen: 113 s. From 5,000 products to 10,000, the time goes from 1.6 s to 6.2 s.

**2. A search is paid for by every product, even those that the filter drops.**

    feed json { categorias: [{ id: text, nome: text }], produtos: [{ nome: text, categoria: text }] }
    output [for p in produtos if not has(p.categoria):
      first(for c in categorias if contains(p.nome, c.nome): c.id)]

- Feed: 5,000 categories `{"id":"c<i>","nome":"cat <i>."}`, and 500,000 products
  `{"nome":"n<i> cat 7.","categoria":"c<i mod 5000>"}`. Every thousandth has a null `categoria`.
- Right: about a second, since only 500 products need the search. `--whole` takes 0.63 s. NOTES.md
  lets a field be held for an item that's dropped, but says nothing of searching for one.
- Seen: 132 s.

**3. A lookup with `first` is slow when many items match.**

    feed json { produtos: [{ marca: text, preco: number }] }
    output [for p in produtos: first(for q in produtos if q.marca == p.marca: q.preco)]

- Feed: 200,000 products `{"marca":"m<i mod 10>","preco":<i mod 997 + 1>}`.
- Right: under a second. It's the lookup that README.md recommends, and each answer is in the first
  item that matches.
- Seen: 336 s, and 15 s for 50,000 products.

### For the owner to decide
I saw each of these. They look deliberate, or no rule covers them, but each could hurt a user.
1. **Should a bad feed be able to wipe a catalog?** With no check, `{"error":"rate limit"}` and
   `--lines --out FILE` replace the file with an empty one, and exit with 0. With
   `check p in produtos { id p.sku allow 0% }`, a feed that renames `sku` to `SKU` gives
   `{"sku":null}` for each product, and exits with 0. Only a `require` stops that.
2. **Should an interrupted `--lines` run leave its `[`?** After Ctrl-C, SIGTERM or SIGKILL there's
   none, so the output can end on a whole line. A feed file that doesn't exist gives no output, as
   an empty list does. Only the exit code tells, and a shell's pipeline drops that by default.
3. **Should `--whole` be usable on a large feed?** It's the only way to convert one that's out of
   order. README.md's lookup, with 5,000 categories and 500,000 products, takes 190 s there and 0.5 s
   streamed. `p.preco / sum(for q in produtos: q.preco)` on 50,000 products takes 336 s and 0.08 s.
4. **Should a file that a standard stream is redirected to be refused?** `--rejects f > f` loses the
   output, and `--out f 2> f` loses the report. Both exit with 3, which says that all was written.
5. **Should an XML entity between elements be refused?** If a DOCTYPE defines `&e;` as a product,
   `<c><p/>&e;</c>` converts without that product, and exits with 0.
6. **Should U+0085 and U+2028 be escaped?** They're written raw, which is valid JSON Lines. But a
   reader that splits as Python's `splitlines` does cuts the entry there.
7. **Are 5,000 decimal places too many from an untrusted seller?** One price of `1e-5000` takes a
   `sum` of a million prices from 0.16 s to 8 s.
