// What the command reads, passes over and refuses in a feed: JSON's text and keys, then XML's text
// and entities, and then the limits of both. The readers' own tests try each kind in every place.
import server/scenarios { CommandResult, write_file }
import ./main { convert_both_ways, lines, refusal, unreadable, with_tool }

const lookup = `
  feed json {
    categorias: [{ id: text, nome: text }]
    produtos: [{ sku: text, nota: text, categoria: text }]
  }
  output [for p in produtos: {
    sku: p.sku
    category: first(for c in categorias if c.id == p.categoria: c.nome)
  }]
  `

test "half a surrogate pair in a used value is refused" with scenarios {
  with_tool(() => {
    input = `{"categorias":[{"id":"x\ud83d","nome":"Toys"},{"id":"x\ud83c","nome":"Food"}],`
      + `"produtos":[{"sku":"A","categoria":"x\ud83c"}]}`
    expect refusal(lookup, input) == "1:31: categorias[].id has half a surrogate pair"
  })
}

test "whole pairs and U+FFFD are read, and keys and unused fields aren't checked" with scenarios {
  with_tool(() => {
    input = `{"categorias":[{"id":"\ufffd","nome":"Other"},{"id":"\ud83d\ude00","nome":"Toys"}],`
      + `"produtos":[{"sku":"A\\ud83d","nota":"cut \ud83d","\udc00":1,"categoria":"😀"},`
      + `{"sku":"B","categoria":"\ufffd"}]}`
    expect convert_both_ways(lookup, input) == CommandResult {
      stdout: `[{"sku":"A\\ud83d","category":"Toys"},{"sku":"B","category":"Other"}]` + "\n",
    }
  })
}

const priced = `feed json { produtos: [{ sku: text, "preço": number }] }`

const prices = `output [for p in produtos: { sku: p.sku, price: p."preço" }]`

test "a price under a key that's saved as ISO-8859-1 doesn't vanish" with scenarios {
  with_tool(() => {
    input = `{"produtos":[{"preço":19.9,"sku":"A"},{"sku":"B","pre\u00e7o":5}]}`
    write_file("latin.json", input.bytes.replace("ç", [0xE7]))
    message = "produtos[] has a key that isn't UTF-8"
    expect convert_both_ways("{priced} {prices}", "", "latin.json --out out.json")
      == CommandResult { exit_code: 1, stderr: "feedmap: latin.json:1:23: {message}\n" }

    checked = "{priced} check p in produtos \{ id p.sku allow 50% } {prices}"
    expect convert_both_ways(checked, "", "latin.json") == CommandResult {
      exit_code: 3,
      stdout: `[{"sku":"B","price":5}]` + "\n",
      stderr: unreadable(1, `"A"`, message),
    }

    expect convert_both_ways(checked.replace("50%", "0%"), "", "latin.json").exit_code == 1
  })
}

test "a key in UTF-8 is matched, escaped or not, or else passed over" with scenarios {
  with_tool(() => {
    input = `{"produtos":[{"sku":"A","descrição":"x","preço":19.90},{"sku":"B","pre\u00e7o":5},`
      + "\{\"sku\":\"C\",\"pre\u{FFFD}o\":7}]}\n"
    source = "{priced} check p in produtos \{ id p.sku allow 0% } {prices}"
    expect convert_both_ways(source, input) == CommandResult {
      stdout: `[{"sku":"A","price":19.9},{"sku":"B","price":5},{"sku":"C","price":null}]` + "\n",
    }
  })
}

test "a key with half a surrogate pair is passed over, and U+2028 and U+0085 are written raw"
    with scenarios {
  with_tool(() => {
    source = `
      feed json { produtos: [{ nome: text, "preço": number }] }
      output [for p in produtos: [p.nome, p."preço"]]
      `
    input =
      `{"produtos":[{"nome":"a\u2028b\u0085c","pre\udce7o":19.9},{"nome":"d","pre\u00e7o":5}]}`
    expect convert_both_ways(source, input, "--lines")
      == CommandResult { stdout: lines(["[\"a\u{2028}b\u{85}c\",null]", `["d",5]`]) }
  })
}

const catalog = `
  feed xml "catalogo" {
    produto: [{ sku: text, preco: { valor: number }, foto: { @url: text, legenda: text } }]
  }
  output [for p in produto: { sku: p.sku, price: p.preco.valor, image: p.foto.@url }]
  `

test "XML text where a record is declared is refused" with scenarios {
  with_tool(() => {
    expect refusal(
      catalog,
      "<catalogo><produto><sku>A</sku><preco><valor>5</valor></preco></produto>"
        + "<produto><sku>B</sku><preco>12</preco></produto></catalogo>\n",
    ) == "1:111: produto[].preco should have elements, but <preco> has only text"

    text = each("Service unavailable", "<![CDATA[Service unavailable]]>")
    expect refusal(catalog, "<catalogo>{text}\n</catalogo>\n")
      == "2:12: feed should have elements, but <catalogo> has only text"
  })
}

test "a record's text is passed over if it's blank, or beside what's used" with scenarios {
  with_tool(() => {
    input = """
      <catalogo>
      <produto><sku>A</sku><preco>R$&nbsp;<valor>3.50</valor></preco><foto url="a.jpg">Rede</foto></produto>
      <produto><sku>B</sku><preco> <!-- sem preco -->\t<![CDATA[ ]]>
      </preco></produto>
      <produto><sku>C</sku><preco>a combinar<obs/></preco></produto>
      </catalogo>
      """
    expect convert_both_ways(catalog, input) == CommandResult {
      stdout: `[{"sku":"A","price":3.5,"image":"a.jpg"},{"sku":"B","price":null,"image":null},`
        + `{"sku":"C","price":null,"image":null}]`
        + "\n",
    }
  })
}

test "a product behind an entity doesn't vanish" with scenarios {
  with_tool(() => {
    expect refusal(
      `feed xml "c" { p: [{ nome: text }] } output [for x in p: x.nome]`,
      `<!DOCTYPE c [<!ENTITY e "<p><nome>B</nome></p>">]><c><p><nome>A</nome></p>&e;</c>`,
    ) == "1:82: feed has an entity in it, and entities aren't expanded"
  })
}

test "a field behind an entity sets its item aside" with scenarios {
  with_tool(() => {
    source = `
      feed xml "c" { p: [{ sku: text, nome: text }] }
      check x in p { id x.sku }
      output [for x in p: x.nome]
      `
    input = `<!DOCTYPE c [<!ENTITY e "<nome>B</nome>">]><c><p><sku>1</sku><nome>A</nome></p>`
      + `<p><sku>2</sku>&e;</p><p><sku>3</sku><nome>C</nome></p></c>`
    expect convert_both_ways(source, input) == CommandResult {
      exit_code: 3,
      stdout: `["A","C"]` + "\n",
      stderr: unreadable(2, `"2"`, "p[] has an entity in it, and entities aren't expanded"),
    }
  })
}

test "an entity that can't hide a used element is passed over" with scenarios {
  with_tool(() => {
    input =
      `<!DOCTYPE c [<!ENTITY e "<p><nome>X</nome></p>">]><c><p><nome>A</nome><extra>&e;</extra></p>`
        + `&amp;&#38;<![CDATA[&e;]]><!-- &e; --><outro>&e;</outro><p><nome>B</nome></p></c>`
    source = `feed xml "c" { p: [{ nome: text }] } output [for x in p: x.nome]`
    expect convert_both_ways(source, input) == CommandResult { stdout: `["A","B"]` + "\n" }
  })
}

test "a feed may nest 1,000 levels deep, and have names of 1,000 bytes" with scenarios {
  with_tool(() => {
    innermost = "<{"n".repeat(1000)} {"m".repeat(1000)}=\"1\"/>"
    nested = "<a>".repeat(997) + innermost + "</a>".repeat(997)
    expect convert_both_ways(
      catalog,
      "<catalogo><produto><sku>A</sku>{nested}</produto></catalogo>",
    ) == CommandResult { stdout: `[{"sku":"A","price":null,"image":null}]` + "\n" }
  })
}

test "an unused field that nests too deeply is refused" with scenarios {
  with_tool(() => {
    nested = "[".repeat(998) + "]".repeat(998)
    expect refusal(lookup, `{"produtos":[{"sku":"A","extra":` + nested + "}]}")
      == "1:1031: the feed nests more than 1,000 levels deep"
  })
}

test "an unused name that's too long is refused" with scenarios {
  with_tool(() => {
    extra = "<extra {"é".repeat(500)}a=\"1\"/>"
    expect refusal(catalog, "<catalogo><produto><sku>A</sku>{extra}</produto></catalogo>")
      == "1:1040: a name has more than 1,000 bytes"
  })
}
