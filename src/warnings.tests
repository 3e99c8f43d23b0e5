import ./compiler
import ./parser

const feed =
  `feed json { cats: [{ id: text }], ps: [{ cat: text, tags: [text], brand: text }], rate: number }`

fn warned(output: Str, checks: Str = "") -> List<Text> {
  parsed = parser.parse("{feed} {checks} output {output}")
  of(parsed, compiler.compile(parsed))
    .map(it => "{it.line}: {it.message.trim_prefix("memory grows with ")}")
}

test "single fields and totals draw no warning" {
  expect warned("[for p in ps: [p.brand, p.cat, count(p.tags)], count(cats), rate]") == []
}

test "a warning says what grows, how far, and why" {
  expect warned("[for p in ps\n for t in p.tags: p.brand + t]") == [
    "2: each ps[].tags[] in one ps[]: it holds ps[].tags[], because ps[].brand comes later in the feed",
  ]
  expect warned("[rate, cats]") == [
    "1: each cats[] in the whole feed: it holds cats[].id, because they aren't wanted until value rate",
  ]
  expect warned("[for p in ps: count(ps)]") == [
    "1: each ps[] in the whole feed: it holds an empty row, because each item's entry depends on all of ps",
  ]
  expect warned("[for p in ps: any(for c in cats: c.id == p.cat)]") == [
    "1: each cats[] in the whole feed: it holds cats[].id, because they're matched with each ps[]",
  ]
  expect warned(`[for p in ps: join(p.tags, ",")]`)
    == ["1: each ps[].tags[] in one ps[]: `join` makes one text of them all"]
}

test "a list inside a held list grows with the whole feed" {
  expect warned("[rate, for p in ps:\n p.tags]") == [
    "1: each ps[] in the whole feed: it holds the rows of ps[].tags[], because they aren't wanted until value rate",
    "2: each ps[].tags[] in the whole feed: it holds ps[].tags[], because ps[] is held",
  ]
}

test "a list that waits for its item to be judged draws a warning, and its total doesn't" {
  check = `check p in ps { require all(for t in p.tags: t != "") else "blank" }`
  expect warned("[for p in ps: [p.cat, count(p.tags)], count(ps)]", check) == []
  expect warned("[for p in ps: p.tags]") == []
  expect warned(each("[for p in ps: p.tags]", "[max(for p in ps for t in p.tags: t)]"), check) == [
    "1: each ps[].tags[] in one ps[]: it holds ps[].tags[], because ps[] isn't judged until it closes",
  ]
}

test "a list that a check has to hold draws a warning" {
  expect warned("[]", `check p in ps { require any(for t in p.tags: t == p.brand) else "" }`) == [
    "1: each ps[].tags[] in one ps[]: it holds ps[].tags[], because ps[].brand comes later in the feed",
  ]
}
