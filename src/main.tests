// These tests run the real main on a simulated machine. The helpers at the top do the same for
// checks.tests, formats.tests, json_lines.tests and lookups.tests, which each have one subject.
import json
import server/scenarios { CommandResult, run_command, read_file, write_file }

const shop = `
  feed json { products: [{ sku: text, price: comma_number }], currency: text }
  output [for p in products if p.price > 0: { id: p.sku, price: p.price, currency: currency }]
  `

const feed = `{"products": [{"sku": "a\u00e9", "price": "1.000,50", "x": [1]}, {"price": 2}], "currency": "BRL"}`

const converted =
  `[{"id":"aé","price":1000.5,"currency":"BRL"},{"id":null,"price":2,"currency":"BRL"}]`

pub fn with_tool(scene: fn()) {
  scenarios.run(main, autostart: false, files: [("shop.map", shop), ("feed.json", feed)], scene)
}

pub fn convert_both_ways(source: Str, input: Str, options: Str = "") -> CommandResult {
  write_file("m.map", source)
  streamed = run_command("convert m.map --compact {options}", input: input)
  whole = run_command("convert m.map --compact --whole {options}", input: input)
  expect (whole.exit_code, whole.stderr) == (streamed.exit_code, streamed.stderr)
  if streamed.exit_code is 0 | 3 { expect whole.stdout == streamed.stdout }
  streamed
}

// Expects the feed to be refused, and returns the position and the message.
pub fn refusal(source: Str, input: Str) -> Text {
  expect json.find_error(convert_both_ways(source, input).stdout, false) is not none
  refused = convert_both_ways(source, input, "--out out.json")
  expect (refused.exit_code, refused.stdout) == (1, "") and read_file("out.json") is none
  refused.stderr.trim_prefix("feedmap: standard input:").trim()
}

pub fn lines(texts: [Text]) -> Text { texts.join("\n") + "\n" }

// A product's line in the report. It takes the id as JSON, and a message that starts with the
// field.
pub fn unreadable(item: Int, id: Str, message: Str, path: Str? = none) -> Text {
  field = path else message.cut(' ').0
  list = field.cut('[').0
  "\{\"list\":\"{list}\",\"item\":{item},\"id\":{id},\"field\":\"{field}\",\"reasons\":[\"{message}\"]}\n"
}

test "a feed is converted from a file or from standard input" with scenarios {
  with_tool(() => {
    expected = CommandResult { stdout: "{converted}\n" }
    expect run_command("convert shop.map feed.json --compact") == expected
    expect run_command("convert shop.map feed.json --compact --whole") == expected
    expect run_command("convert shop.map --compact", input: feed) == expected
    expect run_command("convert shop.map -", input: "\{}") == CommandResult { stdout: "[]\n" }
  })
}

test "the output is indented by default, with quotients rounded to 12 places" with scenarios {
  with_tool(() => {
    source = `
      feed json { preco: comma_number, parcelas: number, tags: [text] }
      output {
        each: preco / parcelas
        rounded: [round(preco / 8, 2), round(0 - preco / 8, 2), preco / 0]
        tags: upper(join(tags, "/"))
        none: []
      }
      `
    write_file("m.map", source)
    input = `{"preco":"1.001,00","parcelas":3,"tags":["ação",null,"verão"]}`
    output = `
      {
        "each": 333.666666666667,
        "rounded": [
          125.13,
          -125.13,
          null
        ],
        "tags": "AÇÃO/VERÃO",
        "none": []
      }
      `
    expect run_command("convert m.map", input: input) == CommandResult { stdout: output + "\n" }
  })
}

test "a copy of a missing record is an object of nulls" with scenarios {
  with_tool(() => {
    source = `
      feed json { produtos: [{ sku: text, medidas: { peso: number, cores: [text] } }] }
      output produtos
      `
    input = `{"produtos":[{"medidas":{"cores":["azul"],"peso":1.50},"sku":"A"},{"sku":"B"},null]}`
    write_file("m.map", source)
    expect run_command("convert m.map --compact --whole", input: input) == CommandResult {
      stdout: `[{"sku":"A","medidas":{"peso":1.5,"cores":["azul"]}},`
        + `{"sku":"B","medidas":{"peso":null,"cores":[]}},`
        + `{"sku":null,"medidas":{"peso":null,"cores":[]}}]`
        + "\n",
    }
  })
}

test "a feed that's out of order is refused, unless it's loaded whole" with scenarios {
  with_tool(() => {
    write_file("early.json", `{"currency": "BRL", "products": [{"price": 1}]}`)
    expect run_command("convert shop.map early.json --compact") == CommandResult {
      exit_code: 1,
      stdout: "[",
      stderr: "feedmap: early.json:1:34: products is declared before currency, but comes after it\n",
    }

    expect run_command("convert shop.map early.json --compact --whole").stdout
      == `[{"id":null,"price":1,"currency":"BRL"}]` + "\n"
  })
}

test "each kind of failure has its message and exit code" with scenarios {
  with_tool(() => {
    write_file("bad.map", "feed json \{}\noutput [sku]")
    expect run_command("convert bad.map")
      == CommandResult { exit_code: 1, stderr: "feedmap: bad.map:2:9: feed has no field `sku`\n" }

    write_file("bad.json", `{"products": 1}`)
    expect run_command("convert shop.map bad.json").stderr
      == "feedmap: bad.json:1:14: expected a list for products\n"
    expect run_command("convert shop.map x")
      == CommandResult { exit_code: 2, stderr: "feedmap: \"x\": no such file or folder\n" }
    expect run_command("--help").stdout.contains("usage")
  })
}

test "--out is replaced only by a complete output, and is never an input" with scenarios {
  with_tool(() => {
    expect run_command("convert shop.map feed.json --compact --out out.json") == CommandResult {}
    expect run_command("convert shop.map --out out.json", input: feed[..60]).exit_code == 1
    expect read_file("out.json") == "{converted}\n"

    expect run_command("convert shop.map feed.json --out {each("feed.json", "shop.map")}").exit_code
      == 2
    expect read_file("feed.json") == feed and read_file("shop.map") == shop
  })
}

test "--rejects is never an input, or the --out file" with scenarios {
  with_tool(() => {
    write_file("old.json", "old")
    for files in [
      "feed.json",
      "shop.map",
      "old.json --out ./old.json",
      "new.json --out ./new.json",
    ] {
      refused = run_command("convert shop.map feed.json --rejects {files}")
      expect refused.exit_code == 2 and refused.stderr.contains("--rejects is")
    }

    expect read_file("feed.json") == feed and read_file("shop.map") == shop
    expect read_file("old.json") == "old" and read_file("new.json") is none
  })
}

test "compile lists what's skipped, what's held and each handler" with scenarios {
  with_tool(() => {
    write_file(
      "m.map",
      `feed json { produtos: [{ descricao: text, tags: [text], marca: text }] }`
        + "\noutput [for p in produtos for t in p.tags: p.marca + t]\n",
    )

    handlers = """
      skipped fields
        produtos[].descricao

      holding areas
        $item  produtos[].tags[], until close produtos[].tags[]
        $tags  a row ($item) for each produtos[].tags[], until value produtos[].marca

      on open feed
        write [

      on value produtos[].tags[]
        hold $item = value

      on close produtos[].tags[]
        keep ($item) in $tags
        drop $item

      on value produtos[].marca
        for t in $tags
          write value + t.$item
        drop $tags

      on close feed
        write ]
      """
    expect run_command("compile m.map") == CommandResult {
      stdout: handlers + "\n",
      stderr: "m.map:2: warning: memory grows with each produtos[].tags[] in one produtos[]: "
        + "it holds produtos[].tags[], because produtos[].marca comes later in the feed\n",
    }
  })
}

test "compile prints the handlers, and warns on standard error" with scenarios {
  with_tool(() => {
    compiled = run_command("compile shop.map")
    expect compiled.exit_code == 0
    expect compiled.stdout.contains("on value products[].sku\n  hold $sku = value\n")
    expect compiled.stderr
      == "shop.map:2: warning: memory grows with each products[] in the whole feed: "
        + "it holds products[].sku, products[].price, because currency comes later in the feed\n"
  })
}

test "compile prints every warning" with scenarios {
  with_tool(() => {
    write_file("two.map", "feed json \{ a: [text], b: [text], c: text }\noutput [c, a,\nb]")
    expect run_command("compile two.map").stderr.lines().map(line => copy line.cut(' ').0)
      == ["two.map:2:", "two.map:3:"]
  })
}

test "compile prints no handlers for a mapping with a mistake" with scenarios {
  with_tool(() => {
    write_file(
      "m.map",
      "feed json \{ produtos: [\{ sku: text }] }\noutput [for p in produtos: p.preco]\n",
    )
    expect run_command("compile m.map") == CommandResult {
      exit_code: 1,
      stderr: "feedmap: m.map:2:30: produtos[] has no field `preco`\n",
    }
  })
}
