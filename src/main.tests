// These tests run the real main on a simulated machine.
import json
import server/scenarios { CommandResult, run_command, read_file, write_file }

const shop = `
  feed json { products: [{ sku: text, price: comma_number }], currency: text }
  output [for p in products if p.price > 0: { id: p.sku, price: p.price, currency: currency }]
  `

const feed = `{"products": [{"sku": "a\u00e9", "price": "1.000,50", "x": [1]}, {"price": 2}], "currency": "BRL"}`

const converted =
  `[{"id":"aé","price":1000.5,"currency":"BRL"},{"id":null,"price":2,"currency":"BRL"}]`

pub fn with_tool(scene: fn()) {
  scenarios.run(main, autostart: false, files: [("shop.map", shop), ("feed.json", feed)], scene)
}

test "a feed is converted from a file or from standard input" with scenarios {
  with_tool(() => {
    expected = CommandResult { stdout: "{converted}\n" }
    expect run_command("convert shop.map feed.json --compact") == expected
    expect run_command("convert shop.map feed.json --compact --whole") == expected
    expect run_command("convert shop.map --compact", input: feed) == expected
    expect run_command("convert shop.map -", input: "\{}") == CommandResult { stdout: "[]\n" }
  })
}

test "--out is replaced only by a complete output, and is never an input" with scenarios {
  with_tool(() => {
    expect run_command("convert shop.map feed.json --compact --out out.json") == CommandResult {}
    expect run_command("convert shop.map --out out.json", input: feed[..60]).exit_code == 1
    expect read_file("out.json") == "{converted}\n"

    expect run_command("convert shop.map feed.json --out {each("feed.json", "shop.map")}").exit_code
      == 2
    expect read_file("feed.json") == feed and read_file("shop.map") == shop
  })
}

test "each kind of failure has its message and exit code" with scenarios {
  with_tool(() => {
    write_file("bad.map", "feed json \{}\noutput [sku]")
    expect run_command("convert bad.map")
      == CommandResult { exit_code: 1, stderr: "feedmap: bad.map:2:9: feed has no field `sku`\n" }

    write_file("bad.json", `{"products": 1}`)
    expect run_command("convert shop.map bad.json").stderr
      == "feedmap: bad.json:1:14: expected a list for products\n"
    expect run_command("convert shop.map x")
      == CommandResult { exit_code: 2, stderr: "feedmap: \"x\": no such file or folder\n" }
    expect run_command("--help").stdout.contains("usage")
  })
}

test "a feed that's out of order is refused, unless it's loaded whole" with scenarios {
  with_tool(() => {
    write_file("early.json", `{"currency": "BRL", "products": [{"price": 1}]}`)
    expect run_command("convert shop.map early.json --compact") == CommandResult {
      exit_code: 1,
      stdout: "[",
      stderr: "feedmap: early.json:1:34: products is declared before currency, but comes after it\n",
    }

    expect run_command("convert shop.map early.json --compact --whole").stdout
      == `[{"id":null,"price":1,"currency":"BRL"}]` + "\n"
  })
}

test "compile prints every warning" with scenarios {
  with_tool(() => {
    write_file("two.map", "feed json \{ a: [text], b: [text], c: text }\noutput [c, a,\nb]")
    expect run_command("compile two.map").stderr.lines().map(line => copy line.cut(' ').0)
      == ["two.map:2:", "two.map:3:"]
  })
}

test "compile prints the handlers, and warns on standard error" with scenarios {
  with_tool(() => {
    compiled = run_command("compile shop.map")
    expect compiled.exit_code == 0
    expect compiled.stdout.contains("on value products[].sku\n  hold $sku = value\n")
    expect compiled.stderr
      == "shop.map:2: warning: memory grows with each products[] in the whole feed: "
        + "it holds products[].sku, products[].price, because currency comes later in the feed\n"
  })
}

test "compile lists what's skipped, what's held and each handler" with scenarios {
  with_tool(() => {
    write_file(
      "m.map",
      `feed json { produtos: [{ descricao: text, tags: [text], marca: text }] }`
        + "\noutput [for p in produtos for t in p.tags: p.marca + t]\n",
    )

    handlers = """
      skipped fields
        produtos[].descricao

      holding areas
        $item  produtos[].tags[], until close produtos[].tags[]
        $tags  a row ($item) for each produtos[].tags[], until value produtos[].marca

      on open feed
        write [

      on value produtos[].tags[]
        hold $item = value

      on close produtos[].tags[]
        keep ($item) in $tags
        drop $item

      on value produtos[].marca
        for t in $tags
          write value + t.$item
        drop $tags

      on close feed
        write ]
      """
    expect run_command("compile m.map") == CommandResult {
      stdout: handlers + "\n",
      stderr: "m.map:2: warning: memory grows with each produtos[].tags[] in one produtos[]: "
        + "it holds produtos[].tags[], because produtos[].marca comes later in the feed\n",
    }
  })
}

test "compile prints no handlers for a mapping with a mistake" with scenarios {
  with_tool(() => {
    write_file(
      "m.map",
      "feed json \{ produtos: [\{ sku: text }] }\noutput [for p in produtos: p.preco]\n",
    )
    expect run_command("compile m.map") == CommandResult {
      exit_code: 1,
      stderr: "feedmap: m.map:2:30: produtos[] has no field `preco`\n",
    }
  })
}

test "the output is indented by default, with quotients rounded to 12 places" with scenarios {
  with_tool(() => {
    source = `
      feed json { preco: comma_number, parcelas: number, tags: [text] }
      output {
        each: preco / parcelas
        rounded: [round(preco / 8, 2), round(0 - preco / 8, 2), preco / 0]
        tags: upper(join(tags, "/"))
        none: []
      }
      `
    write_file("m.map", source)
    input = `{"preco":"1.001,00","parcelas":3,"tags":["ação",null,"verão"]}`
    output = `
      {
        "each": 333.666666666667,
        "rounded": [
          125.13,
          -125.13,
          null
        ],
        "tags": "AÇÃO/VERÃO",
        "none": []
      }
      `
    expect run_command("convert m.map", input: input) == CommandResult { stdout: output + "\n" }
  })
}

test "a copy of a missing record is an object of nulls" with scenarios {
  with_tool(() => {
    source = `
      feed json { produtos: [{ sku: text, medidas: { peso: number, cores: [text] } }] }
      output produtos
      `
    input = `{"produtos":[{"medidas":{"cores":["azul"],"peso":1.50},"sku":"A"},{"sku":"B"},null]}`
    write_file("m.map", source)
    expect run_command("convert m.map --compact --whole", input: input) == CommandResult {
      stdout: `[{"sku":"A","medidas":{"peso":1.5,"cores":["azul"]}},`
        + `{"sku":"B","medidas":{"peso":null,"cores":[]}},`
        + `{"sku":null,"medidas":{"peso":null,"cores":[]}}]`
        + "\n",
    }
  })
}

const catalog = `
  feed xml "catalogo" {
    produto: [{ sku: text, preco: { valor: number }, foto: { @url: text, legenda: text } }]
  }
  output [for p in produto: { sku: p.sku, price: p.preco.valor, image: p.foto.@url }]
  `

pub fn convert_both_ways(source: Str, input: Str, options: Str = "") -> CommandResult {
  write_file("m.map", source)
  streamed = run_command("convert m.map --compact {options}", input: input)
  whole = run_command("convert m.map --compact --whole {options}", input: input)
  expect (whole.exit_code, whole.stderr) == (streamed.exit_code, streamed.stderr)
  if streamed.exit_code is 0 | 3 { expect whole.stdout == streamed.stdout }
  streamed
}

// Returns the position and the message.
fn refusal(source: Str, input: Str) -> Text {
  expect json.find_error(convert_both_ways(source, input).stdout, false) is not none
  refused = convert_both_ways(source, input, "--out out.json")
  expect (refused.exit_code, refused.stdout) == (1, "") and read_file("out.json") is none
  refused.stderr.trim_prefix("feedmap: standard input:").trim()
}

test "XML text where a record is declared is refused" with scenarios {
  with_tool(() => {
    expect refusal(
      catalog,
      "<catalogo><produto><sku>A</sku><preco><valor>5</valor></preco></produto>"
        + "<produto><sku>B</sku><preco>12</preco></produto></catalogo>\n",
    ) == "1:111: produto[].preco should have elements, but <preco> has only text"

    text = each("Service unavailable", "<![CDATA[Service unavailable]]>")
    expect refusal(catalog, "<catalogo>{text}\n</catalogo>\n")
      == "2:12: feed should have elements, but <catalogo> has only text"
  })
}

test "a record's text is passed over if it's blank, or beside what's used" with scenarios {
  with_tool(() => {
    input = """
      <catalogo>
      <produto><sku>A</sku><preco>R$&nbsp;<valor>3.50</valor></preco><foto url="a.jpg">Rede</foto></produto>
      <produto><sku>B</sku><preco> <!-- sem preco -->\t<![CDATA[ ]]>
      </preco></produto>
      <produto><sku>C</sku><preco>a combinar<obs/></preco></produto>
      </catalogo>
      """
    expect convert_both_ways(catalog, input) == CommandResult {
      stdout: `[{"sku":"A","price":3.5,"image":"a.jpg"},{"sku":"B","price":null,"image":null},`
        + `{"sku":"C","price":null,"image":null}]`
        + "\n",
    }
  })
}

const lookup = `
  feed json {
    categorias: [{ id: text, nome: text }]
    produtos: [{ sku: text, nota: text, categoria: text }]
  }
  output [for p in produtos: {
    sku: p.sku
    category: first(for c in categorias if c.id == p.categoria: c.nome)
  }]
  `

test "half a surrogate pair in a used value is refused" with scenarios {
  with_tool(() => {
    input = `{"categorias":[{"id":"x\ud83d","nome":"Toys"},{"id":"x\ud83c","nome":"Food"}],`
      + `"produtos":[{"sku":"A","categoria":"x\ud83c"}]}`
    expect refusal(lookup, input) == "1:31: categorias[].id has half a surrogate pair"
  })
}

test "whole pairs and U+FFFD are read, and keys and unused fields aren't checked" with scenarios {
  with_tool(() => {
    input = `{"categorias":[{"id":"\ufffd","nome":"Other"},{"id":"\ud83d\ude00","nome":"Toys"}],`
      + `"produtos":[{"sku":"A\\ud83d","nota":"cut \ud83d","\udc00":1,"categoria":"😀"},`
      + `{"sku":"B","categoria":"\ufffd"}]}`
    expect convert_both_ways(lookup, input) == CommandResult {
      stdout: `[{"sku":"A\\ud83d","category":"Toys"},{"sku":"B","category":"Other"}]` + "\n",
    }
  })
}

test "a feed may nest 1,000 levels deep, and have names of 1,000 bytes" with scenarios {
  with_tool(() => {
    innermost = "<{"n".repeat(1000)} {"m".repeat(1000)}=\"1\"/>"
    nested = "<a>".repeat(997) + innermost + "</a>".repeat(997)
    expect convert_both_ways(
      catalog,
      "<catalogo><produto><sku>A</sku>{nested}</produto></catalogo>",
    ) == CommandResult { stdout: `[{"sku":"A","price":null,"image":null}]` + "\n" }
  })
}

test "an unused field that nests too deeply is refused" with scenarios {
  with_tool(() => {
    nested = "[".repeat(998) + "]".repeat(998)
    expect refusal(lookup, `{"produtos":[{"sku":"A","extra":` + nested + "}]}")
      == "1:1031: the feed nests more than 1,000 levels deep"
  })
}

test "an unused name that's too long is refused" with scenarios {
  with_tool(() => {
    extra = "<extra {"é".repeat(500)}a=\"1\"/>"
    expect refusal(catalog, "<catalogo><produto><sku>A</sku>{extra}</produto></catalogo>")
      == "1:1040: a name has more than 1,000 bytes"
  })
}

const checked_shop = `
  feed json {
    loja: text
    produtos: [{ nome: text, variantes: [{ preco: comma_number }], marca: text, sku: text }]
  }
  check p in produtos {
    id p.sku
    require has(p.nome) else "no name"
    require all(for v in p.variantes: v.preco > 0) else "free"
  }
  output {
    offers: [for p in produtos for v in p.variantes: { sku: p.sku, brand: p.marca, price: v.preco }]
    received: count(produtos)
    total: sum(for p in produtos for v in p.variantes: v.preco)
    seller: loja
  }
  `

const hammock =
  `{"nome":"Rede","variantes":[{"preco":"10,50"},{"preco":"1.200"}],"marca":"Sol","sku":"A"}`

const hammock_offers =
  `{"offers":[{"sku":"A","brand":"Sol","price":10.5},{"sku":"A","brand":"Sol","price":1200}`

fn shop_feed(products: [Text]) -> Text {
  "\{\"loja\":\"L\",\"produtos\":[\n{products.join(",\n")}\n]}\n"
}

pub fn lines(texts: [Text]) -> Text { texts.join("\n") + "\n" }

test "an item that fails a condition is reported, and the rest are converted" with scenarios {
  with_tool(() => {
    input = shop_feed([
      hammock,
      `{"variantes":[{"preco":"7"},{"preco":"0"}],"marca":"Lua","sku":"B"}`,
      `{"nome":"Copo","variantes":[{"preco":"2"}],"sku":"D"}`,
    ])

    output = hammock_offers
      + `,{"sku":"D","brand":null,"price":2}],"received":2,"total":1212.5,"seller":"L"}`
      + "\n"
    report =
      lines([`{"list":"produtos","item":2,"id":"B","field":null,"reasons":["no name","free"]}`])
    expect convert_both_ways(checked_shop, input)
      == CommandResult { exit_code: 3, stdout: output, stderr: report }
    expect convert_both_ways(checked_shop, input, "--out out.json")
      == CommandResult { exit_code: 3, stderr: report }
    expect read_file("out.json") == output
  })
}

test "an empty XML element, even with xsi:nil, is an empty text that passes has" with scenarios {
  with_tool(() => {
    source = `
      feed xml "c" { p: [{ @sku: text, nome: text }] }
      check x in p {
        id x.@sku
        require has(x.nome) else "no name"
      }
      output [for x in p: [x.@sku, x.nome]]
      `
    input = `<c xmlns:xsi="http://www.w3.org/2001/XMLSchema-instance"><p sku="A"><nome/></p>`
      + `<p sku="B"><nome xsi:nil="true"/></p><p sku="C"/></c>`
    expect convert_both_ways(source, input) == CommandResult {
      exit_code: 3,
      stdout: `[["A",""],["B",""]]` + "\n",
      stderr: lines([`{"list":"p","item":3,"id":"C","field":null,"reasons":["no name"]}`]),
    }
  })
}

test "the report is JSON, whatever is in a path, an id or a reason" with scenarios {
  with_tool(() => {
    source = `feed json { "g:x": [text] } check x in feed."g:x" { id x require x == "" else "\"\n" } output []`
    expect convert_both_ways(source, `{"g:x": ["", "\u001b\u202e"]}`).stderr
      == `{"list":"\"g:x\"","item":2,"id":"\u001b`
        + "\u{202E}"
        + `","field":null,"reasons":["\"\n"]}`
        + "\n"
  })
}

const quarter = `
  feed json { itens: [{ id: text, check: flag, require: number, allow: text }] }
  check p in itens {
    require p.check else "not checked"
    allow 25%
  }
  output [for p in itens: { id: p.id, require: p.require, allow: p.allow }]
  `

// The item X isn't checked.
fn quarter_feed(ids: Str) -> Text {
  items = ids.char_list().map(id => {
    if id == 'X' {
      copy `{"id":"X","check":false,"allow":"x"}`
    } else {
      "\{\"id\":\"{id}\",\"check\":true,\"require\":1}"
    }
  })

  "\{\"itens\":[{items.join(",")}]}\n"
}

fn quarter_output(ids: Str) -> Text {
  "[{ids.char_list().map(id => "\{\"id\":\"{id}\",\"require\":1,\"allow\":null}").join(",")}]\n"
}

fn unchecked(item: Int) -> Text {
  "\{\"list\":\"itens\",\"item\":{item},\"id\":null,\"field\":null,\"reasons\":[\"not checked\"]}\n"
}

test "exactly the allowed share passes, and any more refuses the feed" with scenarios {
  with_tool(() => {
    expect convert_both_ways(quarter, quarter_feed("AB"))
      == CommandResult { stdout: quarter_output("AB") }
    expect convert_both_ways(quarter, quarter_feed("XABC"))
      == CommandResult { exit_code: 3, stdout: quarter_output("ABC"), stderr: unchecked(1) }
    expect refusal(quarter, quarter_feed("ABX"))
      == unchecked(3)
        + "feedmap: standard input:2:1: itens has 1 of 3 set aside, which is more than 25%"
  })
}

test "a checked list that keeps no item refuses the feed" with scenarios {
  with_tool(() => {
    renamed = shop_feed([hammock]).replace("produtos", "products")
    for input in [renamed, shop_feed([]), `{"produtos":null}`] {
      expect refusal(checked_shop, input).ends_with(": produtos is empty or missing")
    }

    for allowance in ["", "allow 100%"] {
      source = quarter.replace("allow 25%", allowance)
      expect convert_both_ways(source, quarter_feed("XXA")).exit_code == 3
      expect refusal(source, quarter_feed("XX"))
        == unchecked(1)
          + unchecked(2)
          + "feedmap: standard input:2:1: itens keeps no item, with 2 of 2 set aside"
    }
  })
}

test "a later list is still judged and reported if an earlier one keeps too little" with scenarios {
  with_tool(() => {
    source = `feed json { a: [flag], b: [flag] } check x in a {} check x in b { require x else "" } output b`
    expect refusal(source, `{"a": [], "b": [1, 0]}`)
      == `{"list":"b","item":2,"id":null,"field":null,"reasons":[""]}`
        + "\nfeedmap: standard input:1:23: a is empty or missing"
  })
}

// A product's line in the report. It takes the id as JSON, and a message that starts with the
// field.
fn unreadable(item: Int, id: Str, message: Str, path: Str? = none) -> Text {
  field = path else message.cut(' ').0
  list = field.cut('[').0
  "\{\"list\":\"{list}\",\"item\":{item},\"id\":{id},\"field\":\"{field}\",\"reasons\":[\"{message}\"]}\n"
}

const only_hammock = hammock_offers + `],"received":1,"total":1210.5,"seller":"L"}` + "\n"

test "an item whose fields are out of order is set aside, even with --whole" with scenarios {
  with_tool(() => {
    input = shop_feed([
      `{"sku":"B","marca":"Lua","nome":"Vaso"}`,
      `{"variantes":[{"preco":"1"}],"nome":"Copo","sku":"C"}`,
      hammock,
      `{"nome":"Mesa","marca":"Mar","variantes":[{"preco":"1"}]}`,
    ])

    expect convert_both_ways(checked_shop, input) == CommandResult {
      exit_code: 3,
      stdout: only_hammock,
      stderr: unreadable(
        1,
        `"B"`,
        "produtos[].marca is declared before produtos[].sku, but comes after it",
      )
        + unreadable(
          2,
          `"C"`,
          "produtos[].nome is declared before produtos[].variantes, but comes after it",
        )
        + unreadable(
          4,
          "null",
          "produtos[].variantes is declared before produtos[].marca, but comes after it",
        ),
    }
  })
}

test "a field that's out of order outside the items still refuses a streamed feed" with scenarios {
  with_tool(() => {
    write_file("m.map", checked_shop)
    input = "\{\"produtos\":[{hammock},{`{"sku":"B","nome":"Vaso"}`}],\"loja\":\"L\"}"
    streamed = run_command("convert m.map --compact", input: input)
    expect streamed.exit_code == 1
    expect streamed.stderr.ends_with("loja is declared before produtos, but comes after it\n")
    expect run_command("convert m.map --compact --whole", input: input).stdout == only_hammock
  })
}

const checked_catalog = `
  feed xml "catalogo" { produto: [{ @sku: text, preco: number }], loja: text }
  check p in produto {
    id p.@sku
    require p.preco > 0 else "free"
  }
  output [for p in produto: { sku: p.@sku, price: p.preco, seller: loja }]
  `

const free_b = `{"list":"produto","item":2,"id":"B","field":null,"reasons":["free"]}` + "\n"

test "a misplaced XML item refuses a streamed feed, and --whole judges it" with scenarios {
  with_tool(() => {
    write_file("m.map", checked_catalog)
    first = `{"sku":"A","price":5,"seller":"L"}`
    for (price, exit_code, entries, report) in [
      ("0", 3, copy first, copy free_b),
      (
        "x",
        3,
        copy first,
        unreadable(2, `"B"`, "produto[].preco should be a number such as 1234.56"),
      ),
      ("1", 0, first + `,{"sku":"B","price":1,"seller":"L"}`, ""),
    ] {
      input = """
        <catalogo>
        <produto sku="A"><preco>5</preco></produto>
        <loja>L</loja>
        <produto sku="B"><preco>{price}</preco></produto>
        </catalogo>
        """
      expect run_command("convert m.map --compact --out out.json", input: input) == CommandResult {
        exit_code: 1,
        stderr: "feedmap: standard input:4:9: produto is declared before loja, but comes after it\n",
      }

      expect read_file("out.json") is none
      expect run_command("convert m.map --compact --whole", input: input)
        == CommandResult { exit_code, stdout: "[{entries}]\n", stderr: report }
    }
  })
}

test "an item with a bad value is set aside, and its id is found" with scenarios {
  with_tool(() => {
    input = shop_feed([
      hammock,
      `{"variantes":[{"preco":"7"},{"preco":"0"}],"marca":"Lua","sku":"B"}`,
      `{"variantes":[{"preco":"99"},{"preco":"sob consulta"},{"preco":[1]}],"marca":"Mar","sku":"C"}`,
      `{"nome":"Copo","variantes":[{"preco":"2"}],"sku":"D"}`,
    ])

    expect convert_both_ways(checked_shop, input) == CommandResult {
      exit_code: 3,
      stdout: hammock_offers
        + `,{"sku":"D","brand":null,"price":2}],"received":2,"total":1212.5,"seller":"L"}`
        + "\n",
      stderr: lines([
        `{"list":"produtos","item":2,"id":"B","field":null,"reasons":["no name","free"]}`,
      ]) + unreadable(3, `"C"`, "produtos[].variantes[].preco should be a number such as 1.234,56"),
    }
  })
}

test "so is one with a repeat, the wrong shape or half a surrogate pair" with scenarios {
  with_tool(() => {
    input = shop_feed([
      `{"marca":"Lua","nome":"Vaso","sku":"B"}`,
      `{"nome":"Copo","sku":"C","sku":"D"}`,
      "42",
      "null",
      `{"nome":"Mesa","sku":"x\ud83d"}`,
      hammock,
    ])

    expect convert_both_ways(checked_shop, input) == CommandResult {
      exit_code: 3,
      stdout: only_hammock,
      stderr: unreadable(
        1,
        `"B"`,
        "produtos[].nome is declared before produtos[].marca, but comes after it",
      )
        + unreadable(2, `"C"`, "produtos[].sku comes twice")
        + unreadable(3, "null", "expected an object for produtos[]", "produtos[]")
        + lines([`{"list":"produtos","item":4,"id":null,"field":null,"reasons":["no name"]}`])
        + unreadable(5, "null", "produtos[].sku has half a surrogate pair"),
    }
  })
}

test "broken syntax and the limits refuse the feed, even in an item that's set aside"
    with scenarios {
  with_tool(() => {
    start = `{"nome":"Vaso","variantes":[{"preco":"sob consulta"}],"marca":`
    for (rest, message) in [
      (copy `"Lua" "sku":"B"}`, "expected `,` or `}`"),
      (copy `[1,],"sku":"B"}`, "expected a value"),
      (copy "\"\u{0}\"}", "the feed has a control character"),
      ("[".repeat(998) + "]".repeat(998) + "}", "the feed nests more than 1,000 levels deep"),
    ] {
      refused = refusal(checked_shop, shop_feed([hammock, start + rest, hammock]))
      expect refused.starts_with("3:") and refused.ends_with(message)
    }

    expect refusal(checked_shop, `{"produtos":[` + start).ends_with("but the feed ends")
    expect refusal(checked_shop, `{"produtos":{}}`) == "1:13: expected a list for produtos"
    expect refusal(checked_shop, `{"loja":[]}`) == "1:9: expected text for loja"
  })
}

// Returns the id in the report of an item that's followed by a good one.
fn reported_id(format: Str, code: Str, id: Str, input: Str) -> Text {
  source = "feed {format} \{ p: [\{ n: number, code: \{ {code} } }] } "
    + "check p in p \{ id p.code.{id} } output [for p in p: p.n]"
  result = convert_both_ways(source, input)
  expect (result.stdout, result.stderr.lines().size) == ("[7]\n", 1)
  (result.stderr.cut_text(`"id":`).1 else "").cut(',').0
}

test "an id's first value counts, wherever it is in a JSON item" with scenarios {
  with_tool(() => {
    for (members, id) in [
      (`"n":{"code":{"a":9}},"code":{"a":"1.50"}`, "1.5"),
      (`"code":{"a":1},"n":1`, "1"),
      (`"code":{"a":1,"a":2}`, "1"),
      (`"code":{"a":null,"a":2}`, "null"),
      (`"code":{"a":"x","a":2}`, "null"),
      (`"code":{"a":[1],"a":2}`, "null"),
      (`"code":{"a":1},"code":{"a":2}`, "1"),
      (`"code":{"a":null},"code":{"a":2}`, "null"),
      (`"code":{},"code":{"a":2}`, "2"),
      (`"code":5,"code":{"a":2}`, "2"),
    ] {
      input = "\{\"p\":[\{{members}},{`{"n":7,"code":{"a":3}}`}]}"
      expect (members, reported_id("json", "a: number", "a", input)) == (members, id)
    }
  })
}

test "an id's first value counts in XML too" with scenarios {
  with_tool(() => {
    for (content, field, id) in [
      (`<n>x</n><code a="1"/>`, "@a", "1"),
      (`<code a="1" a="2"/>`, "@a", "1"),
      (`<code a="&x;" a="2"/>`, "@a", "null"),
      (`<code a="1"/><code a="2"/>`, "@a", "1"),
      (`<code/><code a="2"/>`, "@a", "2"),
      (`<code>1</code><code>2</code>`, "#text", "1"),
      (`<code>1<b/></code><code>2</code>`, "#text", "null"),
    ] {
      input = "<c><p>{content}</p><p><n>7</n><code a='3'>3</code></p></c>"
      expect (content, reported_id(`xml "c"`, "@a: number, #text: number", field, input))
        == (content, id)
    }
  })
}

test "an XML item that's set aside is in no lookup" with scenarios {
  with_tool(() => {
    source = `
      feed xml "catalogo" {
        categorias: { categoria: [{ @id: number, #text: text }] }
        produto: [{ @sku: text, nome: text, categoria: number, ativo: flag }]
      }
      check c in categorias.categoria {
        id c.@id
        require c.#text != "" else "no name"
      }
      check p in produto {
        id p.@sku
        require p.ativo else "not active"
      }
      output [for p in produto: {
        name: p.nome
        category: first(for c in categorias.categoria if c.@id == p.categoria: c.#text)
      }]
      `
    input = `
      <catalogo>
      <categorias><categoria id="1"/><categoria id="1">Casa</categoria><categoria id="2">Cama <b>e</b> banho</categoria></categorias>
      <produto sku="A"><nome>Rede</nome><categoria>1</categoria><ativo>1</ativo></produto>
      <produto sku="B"><nome>Vaso&nbsp;azul</nome><categoria>1</categoria><ativo>1</ativo></produto>
      <produto sku="C"><nome>Copo</nome><categoria>1</categoria></produto>
      <produto sku="D"><categoria>2</categoria><ativo>true</ativo></produto>
      </catalogo>
      `
    expect convert_both_ways(source, input) == CommandResult {
      exit_code: 3,
      stdout: `[{"name":"Rede","category":"Casa"},{"name":null,"category":null}]` + "\n",
      stderr: lines([
        `{"list":"categorias.categoria","item":1,"id":1,"field":null,"reasons":["no name"]}`,
      ])
        + unreadable(3, "2", "categorias.categoria[].#text should be plain text, but has <b> in it")
        + unreadable(2, `"B"`, "&nbsp; isn't one of XML's entities", "produto[].nome")
        + lines([`{"list":"produto","item":3,"id":"C","field":null,"reasons":["not active"]}`]),
    }
  })
}

test "--rejects gets the report alone, even if it's empty or the feed is refused" with scenarios {
  with_tool(() => {
    write_file("m.map", quarter)
    command = "convert m.map --compact --rejects rejects.jsonl {each("", "--whole")}"
    expect run_command(command, input: quarter_feed("XABC"))
      == CommandResult { exit_code: 3, stdout: quarter_output("ABC") }
    expect read_file("rejects.jsonl") == unchecked(1)

    expect run_command("{command} --out out.json", input: quarter_feed("A")) == CommandResult {}
    expect read_file("rejects.jsonl") == ""

    for (input, report) in [
      (quarter_feed("AXX"), unchecked(2) + unchecked(3)),
      (quarter_feed("XAX").replace("}]}", ""), unchecked(1)),
    ] {
      refused = run_command("{command} --out out.json", input: input)
      expect (refused.exit_code, refused.stderr.lines().size) == (1, 1)
      expect read_file("rejects.jsonl") == report and read_file("out.json") == quarter_output("A")
    }
  })
}

test "--rejects is never an input, or the --out file" with scenarios {
  with_tool(() => {
    write_file("old.json", "old")
    for files in [
      "feed.json",
      "shop.map",
      "old.json --out ./old.json",
      "new.json --out ./new.json",
    ] {
      refused = run_command("convert shop.map feed.json --rejects {files}")
      expect refused.exit_code == 2 and refused.stderr.contains("--rejects is")
    }

    expect read_file("feed.json") == feed and read_file("shop.map") == shop
    expect read_file("old.json") == "old" and read_file("new.json") is none
  })
}

test "the output isn't saved if its report can't be" with scenarios {
  with_tool(() => {
    write_file("m.map", quarter)
    expect run_command(
      "convert m.map --out out.json --rejects no/rejects",
      input: quarter_feed("XABC"),
    ).exit_code == 2
    expect read_file("out.json") is none
  })
}

const offers = `
  feed json { produtos: [{ nome: text, variantes: [{ sku: text, preco: comma_number }], marca: text }] }
  output [for p in produtos for v in p.variantes if v.preco > 0:
    { sku: v.sku, name: p.nome, brand: p.marca, price: v.preco }]
  `

test "--lines writes each entry on a line, with or without --compact" with scenarios {
  with_tool(() => {
    input = `
      {"produtos":[
      {"nome":"Rede\nde casal","variantes":[{"sku":"A1","preco":"10,50"},{"sku":"A2","preco":"0"},{"sku":"A3","preco":"1.200"}],"marca":"Sol"},
      {"nome":"Copo","variantes":[{"sku":"B1","preco":"2"}]}
      ]}
      `
    write_file("m.map", offers)
    options = each("", "--whole", "--compact", "--whole --compact")
    expect run_command("convert m.map --lines {options}", input: input) == CommandResult {
      stdout: lines([
        `{"sku":"A1","name":"Rede\nde casal","brand":"Sol","price":10.5}`,
        `{"sku":"A3","name":"Rede\nde casal","brand":"Sol","price":1200}`,
        `{"sku":"B1","name":"Copo","brand":null,"price":2}`,
      ]),
    }

    expect run_command("convert --help").stdout.contains("--lines")
  })
}

test "--lines takes any kind of entry, in a list that's written out or copied" with scenarios {
  with_tool(() => {
    source = `
      feed json { loja: text, produtos: [{ tags: [text] }] }
      output [loja, for p in produtos: p.tags, null, {}, count(produtos)]
      `
    input = `{"loja":"a,]b","produtos":[{"tags":["x","y"]},{}]}`
    expect convert_both_ways(source, input, "--lines")
      == CommandResult { stdout: lines([`"a,]b"`, `["x","y"]`, "[]", "null", `{}`, "2"]) }

    expect convert_both_ways(
      `feed json [{ sku: text, preco: number }] output feed`,
      `[{"sku":"A","preco":19.90},{"preco":3}]`,
      "--lines",
    ) == CommandResult { stdout: lines([`{"sku":"A","preco":19.9}`, `{"sku":null,"preco":3}`]) }
  })
}

test "an empty list gives no lines, and --out saves an empty file" with scenarios {
  with_tool(() => {
    input = `{"produtos":[{"nome":"Brinde","variantes":[{"sku":"C1","preco":"0"}]}]}`
    expect convert_both_ways(offers, input, "--lines") == CommandResult {}

    write_file("old.jsonl", "1\n")
    for file in ["old.jsonl", "new.jsonl"] {
      expect convert_both_ways(offers, input, "--lines --out {file}") == CommandResult {}
      expect read_file(file) == ""
    }
  })
}

test "--lines leaves the report and the exit code as they are" with scenarios {
  with_tool(() => {
    input = `
      <catalogo>
      <produto sku="A"><preco>5</preco></produto>
      <produto sku="B"><preco>0</preco></produto>
      <produto sku="C"><preco>7.25</preco></produto>
      <loja>L</loja>
      </catalogo>
      `
    output = lines([`{"sku":"A","price":5,"seller":"L"}`, `{"sku":"C","price":7.25,"seller":"L"}`])
    expect convert_both_ways(checked_catalog, input, "--lines")
      == CommandResult { exit_code: 3, stdout: output, stderr: free_b }
    expect convert_both_ways(checked_catalog, input, "--lines --out out.jsonl --rejects rejects")
      == CommandResult { exit_code: 3 }
    expect read_file("out.jsonl") == output and read_file("rejects") == free_b
  })
}

test "--lines is a wrong command line if the output is an object" with scenarios {
  with_tool(() => {
    write_file("old", "old")
    for source in [
      `feed json { produtos: [{ sku: text }] } output { offers: [for p in produtos: p.sku] }`,
      `feed json { produtos: [{ sku: text }] } output feed`,
    ] {
      // Opening a feed that isn't there would give another message.
      for files in ["", "absent.json", "--out old --rejects new", "--out new --rejects old"] {
        refused = convert_both_ways(source, `{"produtos":[{"sku":"A"}]}`, "--lines {files}")
        expect (refused.exit_code, refused.stdout) == (2, "")
        expect refused.stderr.contains("--lines needs a mapping whose output is a list")
        expect read_file("old") == "old" and read_file("new") is none
      }
    }
  })
}

test "the lines of a refused feed end with one that isn't JSON, and aren't saved" with scenarios {
  with_tool(() => {
    write_file(
      "m.map",
      `feed json [number] check n in feed { require n > 0 else "" allow 50% } output feed`,
    )
    write_file("old", "old")
    for (input, printed) in [
      ("", ""),
      ("[]", ""),
      ("[0]", ""),
      ("[12,3", "12\n3\n"),
      ("[12,3] x", "12\n3\n"),
      ("[12,0,0]", "12\n"),
    ] {
      for (mode, stdout) in [("", printed + "["), ("--whole", "[")] {
        stderr = run_command("convert m.map --compact {mode}", input: input).stderr
        command = "convert m.map --lines {mode}"
        expect run_command(command, input: input) == CommandResult { exit_code: 1, stdout, stderr }
        expect run_command("{command} --rejects rejects", input: input).stdout == stdout
        expect run_command("{command} --out old", input: input)
          == CommandResult { exit_code: 1, stderr }
        expect read_file("old") == "old"
      }
    }
  })
}

test "a feed that ends after a comma keeps its lines so far, and then has a [" with scenarios {
  with_tool(() => {
    source = `feed json { produtos: [{ sku: text }] } output [for p in produtos: p.sku]`
    refused = convert_both_ways(source, `{"produtos":[{"sku":"A"},{"sku":"B"},`, "--lines")
    expect (refused.exit_code, refused.stdout) == (1, lines([`"A"`, `"B"`]) + "[")
    expect refused.stderr.ends_with("but the feed ends\n")
  })
}

test "wherever a feed is cut, its lines are right but for the last, which isn't JSON"
    with scenarios {
  with_tool(() => {
    source = `feed json { a: [[number]], b: text } output [1, for x in a: { k: x }, b, count(a)]`
    input = `{"a":[[12,3],[]],"b":"x"}`
    output = lines(["1", `{"k":[12,3]}`, `{"k":[]}`, `"x"`, "2"])
    expect convert_both_ways(source, input, "--lines").stdout == output
    for size in 0..input.size {
      refused = convert_both_ways(source, input[..size], "--lines")
      written = refused.stdout.lines()
      expect refused.exit_code == 1
        and json.find_error(written[written.size - 1], false) is not none
      expect written[..written.size - 1] == output.lines()[..written.size - 1]
    }
  })
}

test "the lines don't look complete if the report can't be saved" with scenarios {
  with_tool(() => {
    failed = run_command("convert shop.map feed.json --lines --rejects no/rejects")
    expect (failed.exit_code, failed.stdout) == (2, "[")
  })
}

const priced = `feed json { produtos: [{ sku: text, "preço": number }] }`

const prices = `output [for p in produtos: { sku: p.sku, price: p."preço" }]`

test "a price under a key that's saved as ISO-8859-1 doesn't vanish" with scenarios {
  with_tool(() => {
    input = `{"produtos":[{"preço":19.9,"sku":"A"},{"sku":"B","pre\u00e7o":5}]}`
    write_file("latin.json", input.bytes.replace("ç", [0xE7]))
    message = "produtos[] has a key that isn't UTF-8"
    expect convert_both_ways("{priced} {prices}", "", "latin.json --out out.json")
      == CommandResult { exit_code: 1, stderr: "feedmap: latin.json:1:23: {message}\n" }

    checked = "{priced} check p in produtos \{ id p.sku allow 50% } {prices}"
    expect convert_both_ways(checked, "", "latin.json") == CommandResult {
      exit_code: 3,
      stdout: `[{"sku":"B","price":5}]` + "\n",
      stderr: unreadable(1, `"A"`, message),
    }

    expect convert_both_ways(checked.replace("50%", "0%"), "", "latin.json").exit_code == 1
  })
}

test "a key in UTF-8 is matched, escaped or not, or else passed over" with scenarios {
  with_tool(() => {
    input = `{"produtos":[{"sku":"A","descrição":"x","preço":19.90},{"sku":"B","pre\u00e7o":5},`
      + "\{\"sku\":\"C\",\"pre\u{FFFD}o\":7}]}\n"
    source = "{priced} check p in produtos \{ id p.sku allow 0% } {prices}"
    expect convert_both_ways(source, input) == CommandResult {
      stdout: `[{"sku":"A","price":19.9},{"sku":"B","price":5},{"sku":"C","price":null}]` + "\n",
    }
  })
}

test "a key with half a surrogate pair is passed over, and U+2028 and U+0085 are written raw"
    with scenarios {
  with_tool(() => {
    source = `
      feed json { produtos: [{ nome: text, "preço": number }] }
      output [for p in produtos: [p.nome, p."preço"]]
      `
    input =
      `{"produtos":[{"nome":"a\u2028b\u0085c","pre\udce7o":19.9},{"nome":"d","pre\u00e7o":5}]}`
    expect convert_both_ways(source, input, "--lines")
      == CommandResult { stdout: lines(["[\"a\u{2028}b\u{85}c\",null]", `["d",5]`]) }
  })
}

test "a product behind an entity doesn't vanish" with scenarios {
  with_tool(() => {
    expect refusal(
      `feed xml "c" { p: [{ nome: text }] } output [for x in p: x.nome]`,
      `<!DOCTYPE c [<!ENTITY e "<p><nome>B</nome></p>">]><c><p><nome>A</nome></p>&e;</c>`,
    ) == "1:82: feed has an entity in it, and entities aren't expanded"
  })
}

test "a field behind an entity sets its item aside" with scenarios {
  with_tool(() => {
    source = `
      feed xml "c" { p: [{ sku: text, nome: text }] }
      check x in p { id x.sku }
      output [for x in p: x.nome]
      `
    input = `<!DOCTYPE c [<!ENTITY e "<nome>B</nome>">]><c><p><sku>1</sku><nome>A</nome></p>`
      + `<p><sku>2</sku>&e;</p><p><sku>3</sku><nome>C</nome></p></c>`
    expect convert_both_ways(source, input) == CommandResult {
      exit_code: 3,
      stdout: `["A","C"]` + "\n",
      stderr: unreadable(2, `"2"`, "p[] has an entity in it, and entities aren't expanded"),
    }
  })
}

test "an entity that can't hide a used element is passed over" with scenarios {
  with_tool(() => {
    input =
      `<!DOCTYPE c [<!ENTITY e "<p><nome>X</nome></p>">]><c><p><nome>A</nome><extra>&e;</extra></p>`
        + `&amp;&#38;<![CDATA[&e;]]><!-- &e; --><outro>&e;</outro><p><nome>B</nome></p></c>`
    source = `feed xml "c" { p: [{ nome: text }] } output [for x in p: x.nome]`
    expect convert_both_ways(source, input) == CommandResult { stdout: `["A","B"]` + "\n" }
  })
}
