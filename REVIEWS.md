# Reviews

## 2027-01-09, of 5ceb66b

I found no wrong answer and no panic. I found three mappings that take minutes where a second would
do.

**Tried**, all on the built program:
- 140,000 random JSON and XML feeds, with random mappings and checks, against a model written from
  README.md. `--compact`, `--lines` and `--lines --whole` matched it in output, report and exit code.
- 65,000 damaged feeds, with a check and without, streamed and `--whole`, beside Python's XML and
  JSON parsers. They differed only as NOTES.md allows.
- Numbers at their limits, odd text, fields named like keywords, and a mapping of 3,000 fields.
- `--out` and `--rejects` as links, pipes, standard streams, a full disk and each other. A feed that's
  replaced or emptied while it's read, a killed run, and two million entries piped into the program
  itself.

### Bugs, worst first
Each run is `feedmap convert MAPPING FEED --compact`, and gives the right output in the end.

**1. Looking up a variant by its SKU takes time for every product.**

    feed json { produtos: [{ nome: text, variantes: [{ sku: text }] }], estoque: [{ sku: text }] }
    output [for e in estoque:
      first(for p in produtos for v in p.variantes if v.sku == e.sku: p.nome)]

- Feed: for i below 50,000, a product `{"nome":"n<i>","variantes":[{"sku":"s<i>"}]}` and a stock
  entry `{"sku":"s<i>"}`.
- Right: under a second. README.md says that a filter with the item's own field on one side of `==`
  uses an index. The same join the other way round, from variants to stock, takes 0.09 s.
- Seen: 113 s. From 5,000 products to 10,000, the time goes from 1.6 s to 6.2 s.

**2. A search is paid for by every product, even those that the filter drops.**

    feed json { categorias: [{ id: text, nome: text }], produtos: [{ nome: text, categoria: text }] }
    output [for p in produtos if not has(p.categoria):
      first(for c in categorias if contains(p.nome, c.nome): c.id)]

- Feed: 5,000 categories `{"id":"c<i>","nome":"cat <i>."}`, and 500,000 products
  `{"nome":"n<i> cat 7.","categoria":"c<i mod 5000>"}`. Every thousandth has a null `categoria`.
- Right: about a second, since only 500 products need the search. `--whole` takes 0.63 s. NOTES.md
  lets a field be held for an item that's dropped, but says nothing of searching for one.
- Seen: 132 s.

**3. A lookup with `first` is slow when many items match.**

    feed json { produtos: [{ marca: text, preco: number }] }
    output [for p in produtos: first(for q in produtos if q.marca == p.marca: q.preco)]

- Feed: 200,000 products `{"marca":"m<i mod 10>","preco":<i mod 997 + 1>}`.
- Right: under a second. It's the lookup that README.md recommends, and each answer is in the first
  item that matches.
- Seen: 336 s, and 15 s for 50,000 products.

### For the owner to decide
I saw each of these. They look deliberate, or no rule covers them, but each could hurt a user.
1. **Should a bad feed be able to wipe a catalog?** With no check, `{"error":"rate limit"}` and
   `--lines --out FILE` replace the file with an empty one, and exit with 0. With
   `check p in produtos { id p.sku allow 0% }`, a feed that renames `sku` to `SKU` gives
   `{"sku":null}` for each product, and exits with 0. Only a `require` stops that.
2. **Should an interrupted `--lines` run leave its `[`?** After Ctrl-C, SIGTERM or SIGKILL there's
   none, so the output can end on a whole line. A feed file that doesn't exist gives no output, as
   an empty list does. Only the exit code tells, and a shell's pipeline drops that by default.
3. **Should `--whole` be usable on a large feed?** It's the only way to convert one that's out of
   order. README.md's lookup, with 5,000 categories and 500,000 products, takes 190 s there and 0.5 s
   streamed. `p.preco / sum(for q in produtos: q.preco)` on 50,000 products takes 336 s and 0.08 s.
4. **Should a file that a standard stream is redirected to be refused?** `--rejects f > f` loses the
   output, and `--out f 2> f` loses the report. Both exit with 3, which says that all was written.
5. **Should an XML entity between elements be refused?** If a DOCTYPE defines `&e;` as a product,
   `<c><p/>&e;</c>` converts without that product, and exits with 0.
6. **Should U+0085 and U+2028 be escaped?** They're written raw, which is valid JSON Lines. But a
   reader that splits as Python's `splitlines` does cuts the entry there.
7. **Are 5,000 decimal places too many from an untrusted seller?** One price of `1e-5000` takes a
   `sum` of a million prices from 0.16 s to 8 s.

## 2027-01-09, a second review, of ea63b96

I looked where the review above didn't. I found no wrong answer and no panic, and two more mappings
that take minutes. Its bugs and questions are still open.

**Tried**, all on the built program:
- `compile`, on 87,000 random mappings with lists joined to themselves, lookups inside lookups, hidden
  variables, lists of lists and checks. On 260,000 feeds, streaming matched `--whole`. On 200,000 of
  them I also ran the printed handlers in an interpreter of my own, and got the same bytes.
- 400,000 damaged mapping files. Each was compiled or refused with exit code 1.
- 68,000 whole and damaged feeds that arrive 1 to 20 bytes at a time. The output, the messages and
  their positions didn't change.
- Closed and non-blocking standard streams, a report whose reader stalls or leaves, and six runs at
  once with the same `--out` and `--rejects`.
- Memory where the warnings are only about one product. It stayed at 2 MB over 400,000 products.
- Odd spellings of numbers, mixed encodings, index keys that differ very little, and long texts.

### Bugs, worst first
Each run is `feedmap convert MAPPING FEED --compact`, and gives the right output in the end.

**1. Comparing each product with the highest price of its brand takes minutes.**

    feed json { marcas: [{ id: text }], produtos: [{ marca: text, preco: number }] }
    output [for m in marcas for p in produtos if p.marca == m.id:
      p.preco / max(for q in produtos if q.marca == m.id: q.preco)]

- Feed: ten brands `{"id":"m<i>"}`, and 200,000 products
  `{"marca":"m<i mod 10>","preco":<i mod 997 + 1>}`.
- Right: under a second, since there are only ten maximums. Listing them takes 0.15 s, and the same
  output with `997` in place of the `max` takes 0.2 s. This differs from bug 3 above, since a `max`
  needs every match.
- Seen: 286 s, and 57 s for 100,000 products.

**2. A long top-level text slows down every product, even if none of them needs it.**

    feed json { logo: text, produtos: [{ imagem: text }] }
    output [for p in produtos: p.imagem ?? logo]

- Feed: a `logo` of 3,000,000 letters, as an embedded picture would be, and a million products
  `{"imagem":"i<i>.jpg"}`. The logo is never written.
- Right: under a second. `if has(p.imagem) then p.imagem else logo` gives the same bytes in 0.26 s.
- Seen: 195 s, and 22 s with a logo of 1,000,000 letters. `has(logo)` for each product is slow too.

### For the owner to decide
I saw each of these. They look deliberate, or no rule covers them, but each could hurt a user.
1. **Should a JSON key that isn't UTF-8 refuse the feed?** In a feed saved as ISO-8859-1, the key
   `preço` counts as undeclared. So the price is `null` and the exit code is 0, even under a check
   with `allow 0%`, unless some used value has an accent too. The same name in XML refuses the feed.
2. **Should XML that says it's ISO-8859-1, but is in UTF-8, be refused?** `Café` becomes `CafÃ©`, and
   `<preço>` is missing. The exit code is 0.
3. **Should a `null` item count as a product?** `{"produtos":[null]}` gives a product whose fields are
   all `null`, which is enough to pass a check that has no `require`. And a copy of a missing record
   is an object of nulls, though README.md says that a missing value is written as `null`.
4. **Should an XML text that's empty, or marked `xsi:nil="true"`, be missing?** Both give `""`. So
   `require has(p.nome) else "no name"`, as in README.md, keeps a product with `<nome/>`.
5. **Should `--rejects /dev/stdout` be refused when there's no `--out`?** The report lands inside the
   output, which then isn't JSON, and the exit code is 3. With `--out /dev/stdout` it's refused.
6. **Should `compile` warn of a loop that goes through a whole list for each product?** README.md
   allows it, but a small change of wording decides it, and the warnings are only about memory.
   - With 5,000 blocked SKUs and 500,000 products, `any(for b in bloqueados: b == p.sku)` takes 116 s.
     `any(for b in bloqueados if b == p.sku: true)` takes 0.12 s.
   - With 5,000 shops and a million products, of which 100 pass,
     `for p in produtos for l in lojas if p.destaque` takes 59 s. With the `if` before the second
     `for`, it takes 0.22 s.
7. **Should two handlers be printed under the same heading?** With a list as the root, `compile` can
   print `on close feed` twice: for the list's end and for the feed's. A list of lists is alike.
