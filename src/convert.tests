// The rules in NOTES.md, tried on random declarations, mappings and feeds. Those of checks,
// `--lines` and lookups are in checks.tests, json_lines.tests and lookups.tests, which share the
// first helpers.
import io
import json
import ./helpers { Chunks }
import ./holding { Cell }
import ./input { FeedError, Source }
import ./parser
import ./schema { Field, FieldId }
import ./warnings
import ./samples { Data, Named, Node, Samples, declaration, reachable, secret }

pub data Outcome { output: Text, is_refused: Bool, report: Text = "", message: Text = "" }

pub fn attempt(
  parsed: Mapping,
  feed: Str,
  is_whole: Bool = false,
  layout: Layout = :compact,
) -> Outcome {
  var output = List<u8>(), report = List<u8>(), is_refused = false, message = ""
  with Source = Chunks { bytes: feed.bytes, chunk_size: 50 } {
    {
      _ = if is_whole {
        in_memory(parsed, layout, bytes => output.extend(bytes), line => report.extend(line))
      } else {
        streaming(parsed, layout, bytes => output.extend(bytes), line => report.extend(line))
      }
    } catch FeedError(e) {
      is_refused = true
      message = e.message
    }
  }

  Outcome { output: output.utf8_lossy(), is_refused, report: report.utf8_lossy(), message }
}

pub fn streamed(parsed: Mapping, feed: Data) -> Text {
  outcome = attempt(parsed, feed.json())
  expect not outcome.is_refused
  outcome.output
}

pub data Sample { root: Node, source: Text, parsed: Mapping }

pub fn sample_of(root: Node, output: Str) -> Sample {
  source = "feed json {declaration(root)} output {output}"
  Sample { root, source, parsed: parser.parse(source) }
}

pub fn any_sample(edit samples: Samples) -> Sample {
  root = samples.root()
  sample_of(root, samples.output(root))
}

fn Sample.for_xml(self) -> Mapping {
  parser.parse(@source.replace("feed json", `feed xml "root"`))
}

// A change to the samples could leave every other test here passing, but trying less.
test "the samples use each kind of field, and copy records and lists" {
  var samples = Samples.new(1)
  drawn = List.filled_by(200, _ => any_sample(edit samples))
  expect drawn.count(sample => sample.root is :list(_)) >= 20
  for part in ["@f", "#text", "[][]"] {
    expect drawn.count(sample => used(sample).any(field => field.path.contains(part))) >= 10
  }

  expect drawn.count(sample => used(sample).any(field => field.form is :scalar(:comma_number)))
    >= 10

  // Only a copy puts the feed's own keys in the output.
  outputs = drawn.map(sample => streamed(sample.parsed, samples.data(sample.root)))
  expect outputs.count(output => output.contains(`:{"f`) or output.contains(`:{"@f`)) >= 5
  expect outputs.count(output => output.contains(`[{"f`) or output.contains(`[{"@f`)) >= 10
}

fn used(sample: Sample) -> List<Field> {
  marks = sample.parsed.used_fields()
  var fields = List<Field>()
  for id: FieldId, field in sample.parsed.schema.fields {
    if marks[id] { fields.push(field) }
  }

  fields
}

test "streaming gives the same bytes as mapping the whole document" (seed: u64) {
  set_time_limit(120s)
  var samples = Samples.new(seed)
  for _ in 0..10 {
    sample = any_sample(edit samples)
    for _ in 0..3 {
      feed = samples.data(sample.root)
      whole = attempt(sample.parsed, feed.json(), is_whole: true)
      expect (sample.source, feed.json(), streamed(sample.parsed, feed))
        == (sample.source, feed.json(), whole.output)
    }
  }
}

test "the same data gives the same output as XML" (seed: u64) {
  var samples = Samples.new(seed, fits_xml: true)
  sample = any_sample(edit samples)
  feed = samples.data(sample.root)
  expect attempt(sample.for_xml(), feed.xml("root"), is_whole: each(false, true))
    == Outcome { output: streamed(sample.parsed, feed), is_refused: false }
}

// What a copy of this data should be, worked out without the parser, the readers or the writer.
fn copied(node: Node, data: Data) -> Data {
  match (node, data) {
    (:record(members), _) => :record(members.map(member => {
      given = if data is :record(present) { copy present } else { [] }
      found = given.first_where(((name, _)) => name == member.name).map(((_, it)) => it)
      (copy member.name, copied(member.node, found else :scalar("null")))
    }))
    (:list(item), :list(items)) => :list(items.map(it => copied(item, it)))
    (:list(_), _) => :list([])
    (:comma_number, :scalar(text)) =>
      :scalar(text.replace("\"", "").replace(".", "").replace(",00", "").replace(",", "."))
    else => data
  }
}

// The two modes share all of those parts, so comparing them can't find a mistake there.
test "a copy of the feed has all of its data, and null for what's missing" (seed: u64) {
  is_xml = each(false, true)
  var samples = Samples.new(seed, fits_xml: is_xml)
  sample = sample_of(samples.root(), "feed")
  feed = samples.data(sample.root)
  outcome = if is_xml {
    attempt(sample.for_xml(), feed.xml("root"))
  } else {
    attempt(sample.parsed, feed.json())
  }

  expect outcome == Outcome { output: copied(sample.root, feed).json() + "\n", is_refused: false }
}

test "a product comes out the same as if it were the only one in the feed" (seed: u64) {
  var samples = Samples.new(seed)
  (header, product, trailer) =
    (samples.members(1), Node.record(samples.members(1)), samples.members(0))

  // `feed` itself is left out, since a copy of it would have every product.
  around = (header + trailer).flat_map(it => reachable("feed.{it.name}", it.node))
  scope = around + reachable("p", product)
  root = Node.record(header + [Named { name: "products", node: :list(product) }] + trailer)
  sample = sample_of(root, "[for p in products: {samples.list(scope, 3)}]")

  (before, after) = (samples.member_data(header), samples.member_data(trailer))
  products = List.filled_by(4, _ => samples.data(product))
  alone = products.map(only => {
    output = streamed(sample.parsed, :record(before + [("products", :list([only]))] + after))
    copy output[1..output.size - 2]
  })

  together = streamed(sample.parsed, :record(before + [("products", :list(products))] + after))
  expect (sample.source, together) == (sample.source, "[{alone.join(",")}]\n")
}

fn has_secret(cell: Cell) -> Bool {
  match cell {
    :value(value) => value.json().contains(secret)
    :rows(rows) => rows.all.any(row => row.any(has_secret))
  }
}

// Gives the machine an event for every declared field, and calls `look` after each.
fn watch(sample: Sample, feed: Data, look: fn([Cell])) {
  everything = sample_of(sample.root, "feed").parsed
  program = compiler.compile(sample.parsed)
  var machine = Machine.new(sample.parsed, program, :compact)
  var reader = Reader.new(:json)
  with Source = Chunks { bytes: feed.json().bytes, chunk_size: 50 } {
    reader.read(Selection.new(everything), event => {
      machine.handle(sample.parsed.schema, program, event, _ => {})
      look(machine.holding.cells)
    })
  }
}

test "a field that isn't mentioned is never held, even if the reader reports it" (seed: u64) {
  var samples = Samples.new(seed)
  sample = any_sample(edit samples)
  watch(sample, samples.data(sample.root), cells => expect not cells.any(has_secret))
}

// The proofs start from the parsed mapping, so this covers the step from its text.
test "the reader never reports a field that the mapping's text doesn't mention" (seed: u64) {
  var samples = Samples.new(seed)
  for _ in 0..10 {
    sample = any_sample(edit samples)
    var reader = Reader.new(:json)
    with Source = Chunks { bytes: samples.data(sample.root).json().bytes, chunk_size: 50 } {
      reader.read(Selection.new(sample.parsed), event => {
        expect (sample.source, event is :value(_, :text(text)) and text == secret)
          == (sample.source, false)
      })
    }
  }
}

test "with no warning, no area ever holds rows or a joined text" (seed: u64) {
  var samples = Samples.new(seed)
  sample = any_sample(edit samples)
  if not warnings.of(sample.parsed, compiler.compile(sample.parsed)).is_empty() { return }

  // Only `join` puts a slash in a value.
  watch(sample, samples.data(sample.root), cells => {
    expect cells.all(cell => cell is :value(value) and not value.json().contains("/"))
  })
}

fn disordered(edit samples: Samples, data: Data) -> Data {
  match data {
    :scalar(_) => data
    :list(items) => :list(items.map(item => disordered(edit samples, item)))
    :record(members) => {
      var mixed = members.map(((name, member)) => (copy name, disordered(edit samples, member)))
      if mixed.size > 1 and samples.below(3) == 0 {
        mixed.swap(0, 1 + samples.below(mixed.size - 1))
      }

      :record(mixed)
    }
  }
}

test "a feed that's out of order is either refused or converted correctly" (seed: u64) {
  var samples = Samples.new(seed)
  sample = any_sample(edit samples)
  feed = samples.data(sample.root)
  mixed = disordered(edit samples, feed).json()
  expected = streamed(sample.parsed, feed)
  expect attempt(sample.parsed, mixed, is_whole: true).output == expected

  outcome = attempt(sample.parsed, mixed)
  if outcome.is_refused {
    expect json.find_error(outcome.output, false) is not none
  } else {
    expect outcome.output == expected
  }
}

test "a feed that's cut short or runs on is refused, and its output isn't JSON" (seed: u64) {
  var samples = Samples.new(seed)
  sample = any_sample(edit samples)
  feed = samples.data(sample.root).json()
  for damaged in [copy feed.first_bytes(samples.below(feed.size)), feed + "}"] {
    outcome = attempt(sample.parsed, damaged)
    expect outcome.is_refused and json.find_error(outcome.output, false) is not none
  }
}

test "an XML feed that's out of order is either refused or converted correctly" (seed: u64) {
  var samples = Samples.new(seed, fits_xml: true)
  sample = any_sample(edit samples)
  feed = samples.data(sample.root)
  mixed = disordered(edit samples, feed).xml("root")
  expected = streamed(sample.parsed, feed)
  expect attempt(sample.for_xml(), mixed, is_whole: true).output == expected

  outcome = attempt(sample.for_xml(), mixed)
  if outcome.is_refused {
    expect json.find_error(outcome.output, false) is not none
  } else {
    expect outcome.output == expected
  }
}

test "an XML feed that's cut short or runs on is refused, and its output isn't JSON" (seed: u64) {
  var samples = Samples.new(seed, fits_xml: true)
  sample = any_sample(edit samples)
  feed = copy samples.data(sample.root).xml("root").trim()
  for damaged in [copy feed.first_bytes(samples.below(feed.size)), feed + "</root>", feed + "x"] {
    outcome = attempt(sample.for_xml(), damaged)
    expect outcome.is_refused and json.find_error(outcome.output, false) is not none
  }
}

// All of the document has come, but only the end of the input says that nothing follows it.
test "a read that fails isn't taken for the end of the feed"
    with Source = Chunks { bytes: [], chunk_size: 1 } {
  (format, feed) = each(("json", `{"a": "x"}`), (`xml "c"`, "<c><a>x</a></c>"))
  parsed = parser.parse("feed {format} \{ a: text } output [a]")
  Source.next_chunk.answer_next(:chunk(feed.bytes))
  Source.next_chunk.answer_next(each(:failed(io.error("feed", :closed)), :timed_out, :canceled))

  var output = ""
  expect streaming(parsed, :compact, bytes => output.add(bytes.utf8_lossy()), _ => {}) fails
  expect output == `["x"`
}
