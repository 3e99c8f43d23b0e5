// Lookups: what they find, and that the index gives the same as going through every item.
// test/lookups.sh times them. As a part's tests, these share their names with compiler.tests.
import server/scenarios { CommandResult }
import ./convert { attempt, sample_of, streamed }
import ./main { convert_both_ways, lines, with_tool }
import ./parser
import ./samples { Data, Named, Node, Samples, reachable }

test "a lookup finds every equal key in order, and a missing key finds nothing" {
  source = `
    feed json { cs: [{ id: number, name: text }], ps: [{ c: number }] }
    output [for p in ps: [for c in cs if c.id == p.c: c.name]]
    `
  categories =
    `[{"id": 1, "name": "a"}, {"name": "b"}, {"id": 2, "name": "c"}, {"id": 1.0, "name": "d"}]`
  feed = "\{\"cs\": {categories}, \"ps\": {`[{"c": 1}, {}, {"c": 3}, {"c": 2}]`}}"
  expect attempt(parser.parse(source), feed, is_whole: each(false, true)).output
    == `[["a","d"],[],[],["c"]]` + "\n"
}

test "first gives the first match whose entry isn't missing" with scenarios {
  with_tool(() => {
    source = `
      feed json { produtos: [{ marca: text, preco: number }] }
      output [for p in produtos: first(for q in produtos if q.marca == p.marca: q.preco)]
      `
    input =
      `{"produtos":[{"marca":"a"},{"marca":"b","preco":0},{"marca":"a","preco":7},{"preco":9},`
        + `{"marca":"a","preco":3},{"marca":"c"},{"marca":"b","preco":4}]}`
    expect convert_both_ways(source, input) == CommandResult { stdout: "[7,0,7,null,7,null,0]\n" }
  })
}

test "a lookup through a nested list finds every match, in order" with scenarios {
  with_tool(() => {
    found = "(for p in produtos for v in p.variantes if v.sku == e.sku: p.nome)"
    source = `feed json { produtos: [{ nome: text, variantes: [{ sku: text }] }], estoque: [{ sku: text }] }`
      + " output [for e in estoque: [first{found}, last{found}, count{found}]]"
    input = `{"produtos":[{"variantes":[{"sku":"a"},{}]},`
      + `{"nome":"Rede","variantes":[{"sku":"b"},{"sku":"a"},{"sku":"a"}]},{"nome":"Vazio"},`
      + `{"nome":"Copo","variantes":[{"sku":"c"},{"sku":"a"}]}],`
      + `"estoque":[{"sku":"c"},{"sku":"a"},{},{"sku":"z"},{"sku":"b"}]}`
    expect convert_both_ways(source, input, "--lines") == CommandResult {
      stdout: lines([
        `["Copo","Copo",1]`,
        `["Rede","Copo",4]`,
        "[null,null,0]",
        "[null,null,0]",
        `["Rede","Rede",1]`,
      ]),
    }
  })
}

test "a lookup may have keys at two levels, with the inner one written first" with scenarios {
  with_tool(() => {
    source = `
      feed json {
        produtos: [{ marca: text, variantes: [{ sku: text, preco: number }], frete: number }]
        estoque: [{ sku: text, marca: text }]
      }
      output [for e in estoque:
        first(for p in produtos for v in p.variantes if v.sku == e.sku and p.marca == e.marca: v.preco + p.frete)]
      `
    input = `{"produtos":[{"marca":"Sol","variantes":[{"sku":"a","preco":1}]},`
      + `{"marca":"Lua","variantes":[{"sku":"a","preco":2},{"sku":"Sol","preco":3}],"frete":10},`
      + `{"marca":"Sol","variantes":[{"sku":"a"},{"sku":"a","preco":4},{"sku":"a","preco":5}],"frete":20}],`
      + `"estoque":[{"sku":"a","marca":"Sol"},{"sku":"a","marca":"Lua"},{"sku":"Lua","marca":"Sol"},`
      + `{"sku":"Sol","marca":"Lua"},{"sku":"a"}]}`
    expect convert_both_ways(source, input, "--lines")
      == CommandResult { stdout: lines(["24", "12", "null", "13", "null"]) }
  })
}

test "a lookup by several keys gives the same as testing every row" (seed: u64) {
  var samples = Samples.new(seed)
  item = Node.record([Named { name: "a", node: :text }, Named { name: "b", node: :flag }])
  root = Node.record([Named { name: "xs", node: :list(item) }])
  filters = each("y.a == x.a and x.b == y.b", "y.b == x.b if y.b == has(x.a) if y.a != x.a")
  parsed = sample_of(root, "[for x in xs: [for y in xs if {filters}: y]]").parsed
  feed = Data.record([("xs", :list(List.filled_by(12, _ => samples.data(item))))])
  expect streamed(parsed, feed) == attempt(parsed, feed.json(), is_whole: true).output
}

// Returns a filter for a loop that can see these fields, the innermost item's last.
fn lookup_filter(edit samples: Samples, scope: [Named]) -> Text {
  own = samples.place(scope)?.name else panic("an item has fields")
  others = [
    "e.a",
    "e.b",
    "e.a",
    "e.b",
    `"a"`,
    scope[samples.below(scope.size)].name,
    "first(for w in wanted if w.a == e.b: w.b)",
    "last(for w in items if w.a == e.a: w.b)",
  ]

  other = others[samples.below(others.size)]
  match samples.below(8) {
    0 => "{own} != {other}"
    1 => "{other} == {own}"
    else => "{own} == {other}"
  }
}

// The other samples seldom have keys at several levels, or rows that match them all.
test "a lookup through nested lists gives the same as testing every row" (seed: u64) {
  set_time_limit(120s)
  var samples = Samples.new(seed)
  (a, b) = (Named { name: "a", node: :text }, Named { name: "b", node: :text })
  pairs = Node.list(:record([a, b]))
  middle = Node.list(:record([a, Named { name: "zs", node: pairs }, b]))
  item = Node.record([a, Named { name: "ys", node: middle }, Named { name: "ts", node: pairs }, b])
  for _ in 0..10 {
    var scope = List<Named>(), header = ""
    for (name, list) in [
      ("x", "items"),
      ("t", "x.ts"),
      ("y", "x.ys"),
      ("u", "wanted"),
      ("z", "y.zs"),
    ] {
      if name is "t" | "u" | "z" and samples.below(3) > 0 { continue }
      header += " for {name} in {list}"
      scope += reachable("{name}.a", :text) + reachable("{name}.b", :text)
      for _ in 0..samples.below(2) { header += " if {lookup_filter(edit samples, scope)}" }
    }

    entry = samples.place(scope)?.name else panic("an item has fields")
    found = [
      "[{header}: {entry}]",
      "count({header}: 1)",
      "first({header}: {entry})",
      "first({header}: {entry} + x.b)",
      "first({header}: if {entry} == e.b then x.a else x.b)",
      "first({header}: x.a ?? first(for w in x.ts: w.a))",
      "any({header}: {entry} == x.a)",
      "all({header}: {entry} != x.a)",
    ]

    var lists = [Named { name: "items", node: :list(item) }, Named { name: "wanted", node: pairs }]
    if samples.below(2) == 0 { lists.reverse() }
    sample = sample_of(:record(lists), "[for e in wanted: {found[samples.below(found.size)]}]")
    feed = Data.record(lists.map(it => {
      :list(node) = it.node else panic("it's a list")
      (copy it.name, Data.list(List.filled_by(8, _ => samples.data(node))))
    }))

    expect (sample.source, feed.json(), streamed(sample.parsed, feed))
      == (sample.source, feed.json(), attempt(sample.parsed, feed.json(), is_whole: true).output)
  }
}

fn replay_bodies(statements: [Statement]) -> List<List<Statement>> {
  statements.filter_map(it => if it is :replay(_, _, _, _, body) { copy body } else { none })
}

// Which key narrows the rows down depends on the feed, so the index has to take all of them.
test "a lookup tests no rows one by one, however many keys it has and however they're written" {
  keys = ["c.id == p.category", "p.name == c.name", `c.note == p.sku + "!"`, "p.brand == c.id"]
  for code in 0..64 {
    drawn = [1, 4, 16].map(place => keys[code / place % 4])
    for count in 1..=3 {
      for separator in [" if ", " and "] {
        output = "[for p in products for c in categories if {drawn[..count].join(separator)}: 1]"
        bodies = compile(parser.parse("{catalog} output {output}")).handlers.flat_map(replay_bodies)
        expect (output, bodies is [[:write(_)]]) == (output, true)
      }
    }
  }
}
