// Checks: which items are set aside, what the report says, and when the whole feed is refused. The
// cases come first, and then a model that's tried on random feeds.
import json
import server/scenarios { CommandResult, run_command, read_file, write_file }
import ./convert { Outcome, attempt }
import ./json_lines { joined }
import ./main { convert_both_ways, lines, refusal, unreadable, with_tool }
import ./mapping { Mapping }
import ./parser
import ./samples { Data, Named, Node, SampleCheck, Samples, declaration }
import ./writer { Layout }

const checked_shop = `
  feed json {
    loja: text
    produtos: [{ nome: text, variantes: [{ preco: comma_number }], marca: text, sku: text }]
  }
  check p in produtos {
    id p.sku
    require has(p.nome) else "no name"
    require all(for v in p.variantes: v.preco > 0) else "free"
  }
  output {
    offers: [for p in produtos for v in p.variantes: { sku: p.sku, brand: p.marca, price: v.preco }]
    received: count(produtos)
    total: sum(for p in produtos for v in p.variantes: v.preco)
    seller: loja
  }
  `

const hammock =
  `{"nome":"Rede","variantes":[{"preco":"10,50"},{"preco":"1.200"}],"marca":"Sol","sku":"A"}`

const hammock_offers =
  `{"offers":[{"sku":"A","brand":"Sol","price":10.5},{"sku":"A","brand":"Sol","price":1200}`

const only_hammock = hammock_offers + `],"received":1,"total":1210.5,"seller":"L"}` + "\n"

fn shop_feed(products: [Text]) -> Text {
  "\{\"loja\":\"L\",\"produtos\":[\n{products.join(",\n")}\n]}\n"
}

test "an item that fails a condition is reported, and the rest are converted" with scenarios {
  with_tool(() => {
    input = shop_feed([
      hammock,
      `{"variantes":[{"preco":"7"},{"preco":"0"}],"marca":"Lua","sku":"B"}`,
      `{"nome":"Copo","variantes":[{"preco":"2"}],"sku":"D"}`,
    ])

    output = hammock_offers
      + `,{"sku":"D","brand":null,"price":2}],"received":2,"total":1212.5,"seller":"L"}`
      + "\n"
    report =
      lines([`{"list":"produtos","item":2,"id":"B","field":null,"reasons":["no name","free"]}`])
    expect convert_both_ways(checked_shop, input)
      == CommandResult { exit_code: 3, stdout: output, stderr: report }
    expect convert_both_ways(checked_shop, input, "--out out.json")
      == CommandResult { exit_code: 3, stderr: report }
    expect read_file("out.json") == output
  })
}

test "an item with a bad value is set aside, and its id is found" with scenarios {
  with_tool(() => {
    input = shop_feed([
      hammock,
      `{"variantes":[{"preco":"7"},{"preco":"0"}],"marca":"Lua","sku":"B"}`,
      `{"variantes":[{"preco":"99"},{"preco":"sob consulta"},{"preco":[1]}],"marca":"Mar","sku":"C"}`,
      `{"nome":"Copo","variantes":[{"preco":"2"}],"sku":"D"}`,
    ])

    expect convert_both_ways(checked_shop, input) == CommandResult {
      exit_code: 3,
      stdout: hammock_offers
        + `,{"sku":"D","brand":null,"price":2}],"received":2,"total":1212.5,"seller":"L"}`
        + "\n",
      stderr: lines([
        `{"list":"produtos","item":2,"id":"B","field":null,"reasons":["no name","free"]}`,
      ]) + unreadable(3, `"C"`, "produtos[].variantes[].preco should be a number such as 1.234,56"),
    }
  })
}

test "an item with a repeat, the wrong shape or half a surrogate pair is set aside" with scenarios {
  with_tool(() => {
    input = shop_feed([
      `{"marca":"Lua","nome":"Vaso","sku":"B"}`,
      `{"nome":"Copo","sku":"C","sku":"D"}`,
      "42",
      "null",
      `{"nome":"Mesa","sku":"x\ud83d"}`,
      hammock,
    ])

    expect convert_both_ways(checked_shop, input) == CommandResult {
      exit_code: 3,
      stdout: only_hammock,
      stderr: unreadable(
        1,
        `"B"`,
        "produtos[].nome is declared before produtos[].marca, but comes after it",
      )
        + unreadable(2, `"C"`, "produtos[].sku comes twice")
        + unreadable(3, "null", "expected an object for produtos[]", "produtos[]")
        + lines([`{"list":"produtos","item":4,"id":null,"field":null,"reasons":["no name"]}`])
        + unreadable(5, "null", "produtos[].sku has half a surrogate pair"),
    }
  })
}

test "an item whose fields are out of order is set aside, even with --whole" with scenarios {
  with_tool(() => {
    input = shop_feed([
      `{"sku":"B","marca":"Lua","nome":"Vaso"}`,
      `{"variantes":[{"preco":"1"}],"nome":"Copo","sku":"C"}`,
      hammock,
      `{"nome":"Mesa","marca":"Mar","variantes":[{"preco":"1"}]}`,
    ])

    expect convert_both_ways(checked_shop, input) == CommandResult {
      exit_code: 3,
      stdout: only_hammock,
      stderr: unreadable(
        1,
        `"B"`,
        "produtos[].marca is declared before produtos[].sku, but comes after it",
      )
        + unreadable(
          2,
          `"C"`,
          "produtos[].nome is declared before produtos[].variantes, but comes after it",
        )
        + unreadable(
          4,
          "null",
          "produtos[].variantes is declared before produtos[].marca, but comes after it",
        ),
    }
  })
}

test "a field that's out of order outside the items still refuses a streamed feed" with scenarios {
  with_tool(() => {
    write_file("m.map", checked_shop)
    input = "\{\"produtos\":[{hammock},{`{"sku":"B","nome":"Vaso"}`}],\"loja\":\"L\"}"
    streamed = run_command("convert m.map --compact", input: input)
    expect streamed.exit_code == 1
    expect streamed.stderr.ends_with("loja is declared before produtos, but comes after it\n")
    expect run_command("convert m.map --compact --whole", input: input).stdout == only_hammock
  })
}

test "broken syntax and the limits refuse the feed, even in an item that's set aside"
    with scenarios {
  with_tool(() => {
    start = `{"nome":"Vaso","variantes":[{"preco":"sob consulta"}],"marca":`
    for (rest, message) in [
      (copy `"Lua" "sku":"B"}`, "expected `,` or `}`"),
      (copy `[1,],"sku":"B"}`, "expected a value"),
      (copy "\"\u{0}\"}", "the feed has a control character"),
      ("[".repeat(998) + "]".repeat(998) + "}", "the feed nests more than 1,000 levels deep"),
    ] {
      refused = refusal(checked_shop, shop_feed([hammock, start + rest, hammock]))
      expect refused.starts_with("3:") and refused.ends_with(message)
    }

    expect refusal(checked_shop, `{"produtos":[` + start).ends_with("but the feed ends")
    expect refusal(checked_shop, `{"produtos":{}}`) == "1:13: expected a list for produtos"
    expect refusal(checked_shop, `{"loja":[]}`) == "1:9: expected text for loja"
  })
}

const checked_catalog = `
  feed xml "catalogo" { produto: [{ @sku: text, preco: number }], loja: text }
  check p in produto {
    id p.@sku
    require p.preco > 0 else "free"
  }
  output [for p in produto: { sku: p.@sku, price: p.preco, seller: loja }]
  `

const free_b = `{"list":"produto","item":2,"id":"B","field":null,"reasons":["free"]}` + "\n"

test "a misplaced XML item refuses a streamed feed, and --whole judges it" with scenarios {
  with_tool(() => {
    write_file("m.map", checked_catalog)
    first = `{"sku":"A","price":5,"seller":"L"}`
    for (price, exit_code, entries, report) in [
      ("0", 3, copy first, copy free_b),
      (
        "x",
        3,
        copy first,
        unreadable(2, `"B"`, "produto[].preco should be a number such as 1234.56"),
      ),
      ("1", 0, first + `,{"sku":"B","price":1,"seller":"L"}`, ""),
    ] {
      input = """
        <catalogo>
        <produto sku="A"><preco>5</preco></produto>
        <loja>L</loja>
        <produto sku="B"><preco>{price}</preco></produto>
        </catalogo>
        """
      expect run_command("convert m.map --compact --out out.json", input: input) == CommandResult {
        exit_code: 1,
        stderr: "feedmap: standard input:4:9: produto is declared before loja, but comes after it\n",
      }

      expect read_file("out.json") is none
      expect run_command("convert m.map --compact --whole", input: input)
        == CommandResult { exit_code, stdout: "[{entries}]\n", stderr: report }
    }
  })
}

test "--lines leaves the report and the exit code as they are" with scenarios {
  with_tool(() => {
    input = `
      <catalogo>
      <produto sku="A"><preco>5</preco></produto>
      <produto sku="B"><preco>0</preco></produto>
      <produto sku="C"><preco>7.25</preco></produto>
      <loja>L</loja>
      </catalogo>
      `
    output = lines([`{"sku":"A","price":5,"seller":"L"}`, `{"sku":"C","price":7.25,"seller":"L"}`])
    expect convert_both_ways(checked_catalog, input, "--lines")
      == CommandResult { exit_code: 3, stdout: output, stderr: free_b }
    expect convert_both_ways(checked_catalog, input, "--lines --out out.jsonl --rejects rejects")
      == CommandResult { exit_code: 3 }
    expect read_file("out.jsonl") == output and read_file("rejects") == free_b
  })
}

test "an empty XML element, even with xsi:nil, is an empty text that passes has" with scenarios {
  with_tool(() => {
    source = `
      feed xml "c" { p: [{ @sku: text, nome: text }] }
      check x in p {
        id x.@sku
        require has(x.nome) else "no name"
      }
      output [for x in p: [x.@sku, x.nome]]
      `
    input = `<c xmlns:xsi="http://www.w3.org/2001/XMLSchema-instance"><p sku="A"><nome/></p>`
      + `<p sku="B"><nome xsi:nil="true"/></p><p sku="C"/></c>`
    expect convert_both_ways(source, input) == CommandResult {
      exit_code: 3,
      stdout: `[["A",""],["B",""]]` + "\n",
      stderr: lines([`{"list":"p","item":3,"id":"C","field":null,"reasons":["no name"]}`]),
    }
  })
}

test "an XML item that's set aside is in no lookup" with scenarios {
  with_tool(() => {
    source = `
      feed xml "catalogo" {
        categorias: { categoria: [{ @id: number, #text: text }] }
        produto: [{ @sku: text, nome: text, categoria: number, ativo: flag }]
      }
      check c in categorias.categoria {
        id c.@id
        require c.#text != "" else "no name"
      }
      check p in produto {
        id p.@sku
        require p.ativo else "not active"
      }
      output [for p in produto: {
        name: p.nome
        category: first(for c in categorias.categoria if c.@id == p.categoria: c.#text)
      }]
      `
    input = `
      <catalogo>
      <categorias><categoria id="1"/><categoria id="1">Casa</categoria><categoria id="2">Cama <b>e</b> banho</categoria></categorias>
      <produto sku="A"><nome>Rede</nome><categoria>1</categoria><ativo>1</ativo></produto>
      <produto sku="B"><nome>Vaso&nbsp;azul</nome><categoria>1</categoria><ativo>1</ativo></produto>
      <produto sku="C"><nome>Copo</nome><categoria>1</categoria></produto>
      <produto sku="D"><categoria>2</categoria><ativo>true</ativo></produto>
      </catalogo>
      `
    expect convert_both_ways(source, input) == CommandResult {
      exit_code: 3,
      stdout: `[{"name":"Rede","category":"Casa"},{"name":null,"category":null}]` + "\n",
      stderr: lines([
        `{"list":"categorias.categoria","item":1,"id":1,"field":null,"reasons":["no name"]}`,
      ])
        + unreadable(3, "2", "categorias.categoria[].#text should be plain text, but has <b> in it")
        + unreadable(2, `"B"`, "&nbsp; isn't one of XML's entities", "produto[].nome")
        + lines([`{"list":"produto","item":3,"id":"C","field":null,"reasons":["not active"]}`]),
    }
  })
}

// Returns the id in the report of an item that's followed by a good one.
fn reported_id(format: Str, code: Str, id: Str, input: Str) -> Text {
  source = "feed {format} \{ p: [\{ n: number, code: \{ {code} } }] } "
    + "check p in p \{ id p.code.{id} } output [for p in p: p.n]"
  result = convert_both_ways(source, input)
  expect (result.stdout, result.stderr.lines().size) == ("[7]\n", 1)
  (result.stderr.cut_text(`"id":`).1 else "").cut(',').0
}

test "an id's first value counts, wherever it is in a JSON item" with scenarios {
  with_tool(() => {
    for (members, id) in [
      (`"n":{"code":{"a":9}},"code":{"a":"1.50"}`, "1.5"),
      (`"code":{"a":1},"n":1`, "1"),
      (`"code":{"a":1,"a":2}`, "1"),
      (`"code":{"a":null,"a":2}`, "null"),
      (`"code":{"a":"x","a":2}`, "null"),
      (`"code":{"a":[1],"a":2}`, "null"),
      (`"code":{"a":1},"code":{"a":2}`, "1"),
      (`"code":{"a":null},"code":{"a":2}`, "null"),
      (`"code":{},"code":{"a":2}`, "2"),
      (`"code":5,"code":{"a":2}`, "2"),
    ] {
      input = "\{\"p\":[\{{members}},{`{"n":7,"code":{"a":3}}`}]}"
      expect (members, reported_id("json", "a: number", "a", input)) == (members, id)
    }
  })
}

test "an id's first value counts, wherever it is in an XML item" with scenarios {
  with_tool(() => {
    for (content, field, id) in [
      (`<n>x</n><code a="1"/>`, "@a", "1"),
      (`<code a="1" a="2"/>`, "@a", "1"),
      (`<code a="&x;" a="2"/>`, "@a", "null"),
      (`<code a="1"/><code a="2"/>`, "@a", "1"),
      (`<code/><code a="2"/>`, "@a", "2"),
      (`<code>1</code><code>2</code>`, "#text", "1"),
      (`<code>1<b/></code><code>2</code>`, "#text", "null"),
    ] {
      input = "<c><p>{content}</p><p><n>7</n><code a='3'>3</code></p></c>"
      expect (content, reported_id(`xml "c"`, "@a: number, #text: number", field, input))
        == (content, id)
    }
  })
}

test "the report is JSON, whatever is in a path, an id or a reason" with scenarios {
  with_tool(() => {
    source = `feed json { "g:x": [text] } check x in feed."g:x" { id x require x == "" else "\"\n" } output []`
    expect convert_both_ways(source, `{"g:x": ["", "\u001b\u202e"]}`).stderr
      == `{"list":"\"g:x\"","item":2,"id":"\u001b`
        + "\u{202E}"
        + `","field":null,"reasons":["\"\n"]}`
        + "\n"
  })
}

const quarter = `
  feed json { itens: [{ id: text, check: flag, require: number, allow: text }] }
  check p in itens {
    require p.check else "not checked"
    allow 25%
  }
  output [for p in itens: { id: p.id, require: p.require, allow: p.allow }]
  `

// The item X isn't checked.
fn quarter_feed(ids: Str) -> Text {
  items = ids.char_list().map(id => {
    if id == 'X' {
      copy `{"id":"X","check":false,"allow":"x"}`
    } else {
      "\{\"id\":\"{id}\",\"check\":true,\"require\":1}"
    }
  })

  "\{\"itens\":[{items.join(",")}]}\n"
}

fn quarter_output(ids: Str) -> Text {
  "[{ids.char_list().map(id => "\{\"id\":\"{id}\",\"require\":1,\"allow\":null}").join(",")}]\n"
}

fn unchecked(item: Int) -> Text {
  "\{\"list\":\"itens\",\"item\":{item},\"id\":null,\"field\":null,\"reasons\":[\"not checked\"]}\n"
}

test "exactly the allowed share passes, and any more refuses the feed" with scenarios {
  with_tool(() => {
    expect convert_both_ways(quarter, quarter_feed("AB"))
      == CommandResult { stdout: quarter_output("AB") }
    expect convert_both_ways(quarter, quarter_feed("XABC"))
      == CommandResult { exit_code: 3, stdout: quarter_output("ABC"), stderr: unchecked(1) }
    expect refusal(quarter, quarter_feed("ABX"))
      == unchecked(3)
        + "feedmap: standard input:2:1: itens has 1 of 3 set aside, which is more than 25%"
  })
}

test "a checked list that keeps no item refuses the feed" with scenarios {
  with_tool(() => {
    renamed = shop_feed([hammock]).replace("produtos", "products")
    for input in [renamed, shop_feed([]), `{"produtos":null}`] {
      expect refusal(checked_shop, input).ends_with(": produtos is empty or missing")
    }

    for allowance in ["", "allow 100%"] {
      source = quarter.replace("allow 25%", allowance)
      expect convert_both_ways(source, quarter_feed("XXA")).exit_code == 3
      expect refusal(source, quarter_feed("XX"))
        == unchecked(1)
          + unchecked(2)
          + "feedmap: standard input:2:1: itens keeps no item, with 2 of 2 set aside"
    }
  })
}

test "a later list is still judged and reported if an earlier one keeps too little" with scenarios {
  with_tool(() => {
    source = `feed json { a: [flag], b: [flag] } check x in a {} check x in b { require x else "" } output b`
    expect refusal(source, `{"a": [], "b": [1, 0]}`)
      == `{"list":"b","item":2,"id":null,"field":null,"reasons":[""]}`
        + "\nfeedmap: standard input:1:23: a is empty or missing"
  })
}

test "--rejects gets the report alone, even if it's empty or the feed is refused" with scenarios {
  with_tool(() => {
    write_file("m.map", quarter)
    command = "convert m.map --compact --rejects rejects.jsonl {each("", "--whole")}"
    expect run_command(command, input: quarter_feed("XABC"))
      == CommandResult { exit_code: 3, stdout: quarter_output("ABC") }
    expect read_file("rejects.jsonl") == unchecked(1)

    expect run_command("{command} --out out.json", input: quarter_feed("A")) == CommandResult {}
    expect read_file("rejects.jsonl") == ""

    for (input, report) in [
      (quarter_feed("AXX"), unchecked(2) + unchecked(3)),
      (quarter_feed("XAX").replace("}]}", ""), unchecked(1)),
    ] {
      refused = run_command("{command} --out out.json", input: input)
      expect (refused.exit_code, refused.stderr.lines().size) == (1, 1)
      expect read_file("rejects.jsonl") == report and read_file("out.json") == quarter_output("A")
    }
  })
}

test "the output isn't saved if its report can't be" with scenarios {
  with_tool(() => {
    write_file("m.map", quarter)
    expect run_command(
      "convert m.map --out out.json --rejects no/rejects",
      input: quarter_feed("XABC"),
    ).exit_code == 2
    expect read_file("out.json") is none
  })
}

// Says what checks should do, using only mappings that have none.
data Model { root: Node, is_xml: Bool }

fn Model.parse(self, rest: Str) -> Mapping {
  parser.parse("feed {if @is_xml { `xml "root"` } else { "json" }} {declaration(@root)} {rest}")
}

fn Model.run(
  self,
  parsed: Mapping,
  feed: Data,
  is_whole: Bool = false,
  layout: Layout = :compact,
) -> Outcome {
  attempt(parsed, if @is_xml { feed.xml("root") } else { feed.json() }, is_whole, layout)
}

// Maps a feed that has nothing but this item.
fn Model.run_alone(self, parsed: Mapping, check: SampleCheck, item: Data) -> Outcome {
  @run(parsed, :record([(check.list, :list([item]))]))
}

// Leaves only the first value that's at this path.
fn Model.first_at(self, path: [Text], data: Data) -> Data? {
  name = path.first() else return data
  :record(members) = data else return none

  // `Data.xml` writes attributes backward.
  in_feed = if @is_xml and name.starts_with("@") { members.reversed() } else { copy members }
  for (key, member) in in_feed {
    if key == name and @first_at(path[1..], member) is some(found) {
      return Data.record([(key, found)])
    }
  }

  none
}

fn Model.id(self, check: SampleCheck, item: Data) -> Text {
  id = check.id else return "null"
  alone = @first_at(id.split('.').map(name => copy name)[1..], item) else return "null"
  outcome = @run_alone(@parse("output [for p in {check.list}: {id}]"), check, alone)
  if outcome.is_refused { "null" } else { outcome.output[1..outcome.output.size - 2] }
}

// Returns the end of the item's line, if it's set aside. `using_all` uses the same fields as the
// mapping with the checks.
fn Model.fault(self, using_all: Mapping, check: SampleCheck, item: Data) -> Text? {
  outcome = @run_alone(using_all, check, item)
  if outcome.is_refused {
    field = outcome.message.words().first_where(word => word.starts_with(check.list))
      else panic("it names one")
    return "\"field\":\"{field}\",\"reasons\":[\"{outcome.message}\"]"
  }

  var reasons = List<Text>()
  for index, condition in check.conditions {
    passing = @parse("output [for p in {check.list} if {condition}: 1]")
    if @run_alone(passing, check, item).output != "[1]\n" { reasons.push("\"r{index}\"") }
  }

  if reasons.is_empty() { none } else { "\"field\":null,\"reasons\":[{reasons.join(",")}]" }
}

// Converts a feed with two checked lists among other fields, and returns what came of it.
fn compare_checks_with_model(edit samples: Samples, is_xml: Bool) -> Outcome {
  lists = ["xs", "ys"].map(
    name => (name, if samples.below(6) == 0 { Node.number } else { samples.record(1) })
  )
  around = List.filled_by(3, _ => samples.members(0)[..1].map(it => it))
  members = around[0]
    + [Named { name: "xs", node: :list(lists[0].1) }]
    + around[1]
    + [Named { name: "ys", node: :list(lists[1].1) }]
    + around[2]
  model = Model { root: :record(members), is_xml }
  output = samples.output(model.root)
  checks = lists.map(((name, item)) => samples.check(name, item))
  named = checks.map(it => "for p in {it.list}: [{([it.id else "1"] + it.conditions).join(", ")}]")
  using_all = model.parse("output [{output}, {named.join(", ")}]")

  var feed = samples.member_data(around[0]), report = "", keeps_enough = true
  var without = copy feed
  for at, check in checks {
    items = List.filled_by(6, _ => samples.spoiled(lists[at].1, samples.data(lists[at].1)))
    var kept = List<Data>()
    for index, item in items {
      if model.fault(using_all, check, item) is some(fault) {
        report += "\{\"list\":\"{check.list}\",\"item\":{index + 1},\"id\":{model.id(check, item)},{fault}}\n"
      } else {
        kept.push(item)
      }
    }

    if kept.is_empty() { keeps_enough = false }
    after = samples.member_data(around[at + 1])
    feed += [(check.list, Data.list(items))] + after
    without += [(check.list, Data.list(kept))] + after
  }

  source = "{checks.map(check => check.text()).join(" ")} output {output}"
  case = "{declaration(model.root)} {source} {Data.record(feed).json()}"
  expected = model.run(model.parse("output {output}"), :record(without)).output
  parsed = model.parse(source)
  for is_whole in [true, false] {
    outcome = model.run(parsed, :record(feed), is_whole)
    expect (case, outcome.report, outcome.is_refused) == (case, report, not keeps_enough)
    if keeps_enough {
      expect (case, outcome.output) == (case, expected)
    } else {
      expect json.find_error(outcome.output, false) is not none
    }

    if parsed.output is :list(_) {
      cut = model.run(parsed, :record(feed), is_whole, :lines)
      expect (case, cut.report, cut.message) == (case, report, outcome.message)
      if keeps_enough { expect (case, joined(cut.output)) == (case, expected) }
    }
  }

  Outcome { output: expected, is_refused: not keeps_enough, report }
}

test "the output is that of the feed without the items set aside, and each is reported once" (
  seed: u64,
) {
  set_time_limit(120s)
  for is_xml in [false, true] {
    var samples = Samples.new(seed, fits_xml: is_xml)
    for _ in 0..2 { _ = compare_checks_with_model(edit samples, is_xml) }
  }
}

test "the samples set items aside for each kind of reason, and mostly convert the rest" {
  set_time_limit(120s)
  is_xml = each(false, true)
  var samples = Samples.new(1, fits_xml: is_xml)
  converted = List
    .filled_by(100, _ => compare_checks_with_model(edit samples, is_xml))
    .filter(it => not it.is_refused)
  expect converted.size >= 50
  shape = if is_xml { "should be plain text" } else { "expected" }
  for reason in ["r0", "r1", "comes twice", "is declared before", "should be a number", shape] {
    expect (reason, converted.count(it => it.report.contains(reason)) >= 5) == (reason, true)
  }
}
