// `convert --lines`: what a line is, and how the lines of a refused feed end.
import json
import server/scenarios { CommandResult, run_command, read_file, write_file }
import ./convert { any_sample, attempt, streamed }
import ./main { convert_both_ways, lines, with_tool }
import ./samples { Samples }

const offers = `
  feed json { produtos: [{ nome: text, variantes: [{ sku: text, preco: comma_number }], marca: text }] }
  output [for p in produtos for v in p.variantes if v.preco > 0:
    { sku: v.sku, name: p.nome, brand: p.marca, price: v.preco }]
  `

test "--lines writes each entry on a line, with or without --compact" with scenarios {
  with_tool(() => {
    input = `
      {"produtos":[
      {"nome":"Rede\nde casal","variantes":[{"sku":"A1","preco":"10,50"},{"sku":"A2","preco":"0"},{"sku":"A3","preco":"1.200"}],"marca":"Sol"},
      {"nome":"Copo","variantes":[{"sku":"B1","preco":"2"}]}
      ]}
      `
    write_file("m.map", offers)
    options = each("", "--whole", "--compact", "--whole --compact")
    expect run_command("convert m.map --lines {options}", input: input) == CommandResult {
      stdout: lines([
        `{"sku":"A1","name":"Rede\nde casal","brand":"Sol","price":10.5}`,
        `{"sku":"A3","name":"Rede\nde casal","brand":"Sol","price":1200}`,
        `{"sku":"B1","name":"Copo","brand":null,"price":2}`,
      ]),
    }

    expect run_command("convert --help").stdout.contains("--lines")
  })
}

test "--lines takes any kind of entry, in a list that's written out or copied" with scenarios {
  with_tool(() => {
    source = `
      feed json { loja: text, produtos: [{ tags: [text] }] }
      output [loja, for p in produtos: p.tags, null, {}, count(produtos)]
      `
    input = `{"loja":"a,]b","produtos":[{"tags":["x","y"]},{}]}`
    expect convert_both_ways(source, input, "--lines")
      == CommandResult { stdout: lines([`"a,]b"`, `["x","y"]`, "[]", "null", `{}`, "2"]) }

    expect convert_both_ways(
      `feed json [{ sku: text, preco: number }] output feed`,
      `[{"sku":"A","preco":19.90},{"preco":3}]`,
      "--lines",
    ) == CommandResult { stdout: lines([`{"sku":"A","preco":19.9}`, `{"sku":null,"preco":3}`]) }
  })
}

test "an empty list gives no lines, and --out saves an empty file" with scenarios {
  with_tool(() => {
    input = `{"produtos":[{"nome":"Brinde","variantes":[{"sku":"C1","preco":"0"}]}]}`
    expect convert_both_ways(offers, input, "--lines") == CommandResult {}

    write_file("old.jsonl", "1\n")
    for file in ["old.jsonl", "new.jsonl"] {
      expect convert_both_ways(offers, input, "--lines --out {file}") == CommandResult {}
      expect read_file(file) == ""
    }
  })
}

test "--lines is a wrong command line if the output is an object" with scenarios {
  with_tool(() => {
    write_file("old", "old")
    for source in [
      `feed json { produtos: [{ sku: text }] } output { offers: [for p in produtos: p.sku] }`,
      `feed json { produtos: [{ sku: text }] } output feed`,
    ] {
      // Opening a feed that isn't there would give another message.
      for files in ["", "absent.json", "--out old --rejects new", "--out new --rejects old"] {
        refused = convert_both_ways(source, `{"produtos":[{"sku":"A"}]}`, "--lines {files}")
        expect (refused.exit_code, refused.stdout) == (2, "")
        expect refused.stderr.contains("--lines needs a mapping whose output is a list")
        expect read_file("old") == "old" and read_file("new") is none
      }
    }
  })
}

test "the lines of a refused feed end with one that isn't JSON, and aren't saved" with scenarios {
  with_tool(() => {
    write_file(
      "m.map",
      `feed json [number] check n in feed { require n > 0 else "" allow 50% } output feed`,
    )
    write_file("old", "old")
    for (input, printed) in [
      ("", ""),
      ("[]", ""),
      ("[0]", ""),
      ("[12,3", "12\n3\n"),
      ("[12,3] x", "12\n3\n"),
      ("[12,0,0]", "12\n"),
    ] {
      for (mode, stdout) in [("", printed + "["), ("--whole", "[")] {
        stderr = run_command("convert m.map --compact {mode}", input: input).stderr
        command = "convert m.map --lines {mode}"
        expect run_command(command, input: input) == CommandResult { exit_code: 1, stdout, stderr }
        expect run_command("{command} --rejects rejects", input: input).stdout == stdout
        expect run_command("{command} --out old", input: input)
          == CommandResult { exit_code: 1, stderr }
        expect read_file("old") == "old"
      }
    }
  })
}

test "a feed that ends after a comma keeps its lines so far, and then has a [" with scenarios {
  with_tool(() => {
    source = `feed json { produtos: [{ sku: text }] } output [for p in produtos: p.sku]`
    refused = convert_both_ways(source, `{"produtos":[{"sku":"A"},{"sku":"B"},`, "--lines")
    expect (refused.exit_code, refused.stdout) == (1, lines([`"A"`, `"B"`]) + "[")
    expect refused.stderr.ends_with("but the feed ends\n")
  })
}

test "wherever a feed is cut, its lines are right but for the last, which isn't JSON"
    with scenarios {
  with_tool(() => {
    source = `feed json { a: [[number]], b: text } output [1, for x in a: { k: x }, b, count(a)]`
    input = `{"a":[[12,3],[]],"b":"x"}`
    output = lines(["1", `{"k":[12,3]}`, `{"k":[]}`, `"x"`, "2"])
    expect convert_both_ways(source, input, "--lines").stdout == output
    for size in 0..input.size {
      refused = convert_both_ways(source, input[..size], "--lines")
      written = refused.stdout.lines()
      expect refused.exit_code == 1
        and json.find_error(written[written.size - 1], false) is not none
      expect written[..written.size - 1] == output.lines()[..written.size - 1]
    }
  })
}

test "the lines don't look complete if the report can't be saved" with scenarios {
  with_tool(() => {
    failed = run_command("convert shop.map feed.json --lines --rejects no/rejects")
    expect (failed.exit_code, failed.stdout) == (2, "[")
  })
}

// Each line has to be JSON by itself, or a list could be cut at any of its commas.
pub fn joined(lines: Str) -> Text {
  var entries = lines.split('\n').list()
  expect entries.pop() == ""
  for entry in entries {
    expect (entry, json.find_error(entry, false) is none) == (entry, true)
  }

  "[{entries.join(",")}]\n"
}

test "the lines, joined by commas and put in brackets, are the compact output" (seed: u64) {
  set_time_limit(120s)
  var samples = Samples.new(seed)
  for _ in 0..10 {
    sample = any_sample(edit samples)
    if sample.parsed.output is not :list(_) { continue }
    feed = samples.data(sample.root)
    for is_whole in [false, true] {
      outcome = attempt(sample.parsed, feed.json(), is_whole, :lines)
      expect (sample.source, feed.json(), outcome.is_refused, joined(outcome.output))
        == (sample.source, feed.json(), false, streamed(sample.parsed, feed))
    }
  }
}
