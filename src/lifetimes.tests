// Rule 4 of NOTES.md, on random nested mappings: a field is held only if something it waits for
// comes later, and only until its last use.
import ./compiler
import ./event { Event }
import ./holding { Cell }
import ./machine { Machine }
import ./mapping { Mapping }
import ./parser
import ./samples { Named, Node, Samples, declaration, reachable }
import ./whole { Document }
import ./writer { Writer }

// An event, and the point of the timeline that it belongs to.
data Step { event: Event, point: Point }

// Makes feeds in which no field is missing and every list has two items. Flags are true, and no
// two texts are the same. Those with a `*` are in the first item of some list.
type FullFeed { schema: read Schema, steps: List<Step> = [] }

fn FullFeed.add(edit self, field: FieldId, mark: Str) {
  declared = @schema.fields[field]
  match declared.form {
    :scalar(:flag) => @steps.push(Step { event: :value(field, :flag(true)), point: declared.first })
    :scalar(_) => {
      text = "<{mark}{@steps.size}>"
      @steps.push(Step { event: :value(field, :text(text)), point: declared.first })
    }
    :record(members) => for member in members { @add(member, mark) }
    :list(_) => {
      @add_item(field, "*")
      @add_item(field, mark)
    }
  }
}

fn FullFeed.add_item(edit self, list: FieldId, mark: Str) {
  @steps.push(Step { event: :open(list), point: @schema.opening(list) })
  @add(@schema.item(list), mark)
  @steps.push(Step { event: :close(list), point: @schema.closing(list) })
}

// Goes on from the last step, with all the rest of each open item and one more item for its list.
fn FullFeed.finish_with_more(edit self) {
  var point = @steps[@steps.size - 1].point
  while point < @schema.closing(schema.document) {
    if @schema.timeline[point] is :close(list) { @add_item(list, "+") }
    point += 1
    match @schema.timeline[point] {
      :value(field) | :open(field) => {
        @add(field, "+")
        point = @schema.fields[field].last
      }
      :close(list) => @steps.push(Step { event: :close(list), point })
      :end(_) => {}
    }
  }
}

// Items that are still open count as closed, with the rest of their fields missing.
fn mapped_whole(parsed: Mapping, steps: [Step]) -> Text {
  var document = Document.new(), writer = Writer.new(:compact), output = ""
  for step in steps { document.add(step.event) }
  whole.write(parsed, document, edit writer)
  writer.flush(bytes => output.add(bytes.utf8_lossy()))
  output
}

fn texts_in(cell: Cell) -> List<Text> {
  match cell {
    :value(:text(text)) => [text]
    :value(_) => []
    :rows(rows) => rows.all.flat_map(row => row.flat_map(texts_in))
  }
}

fn with_only_texts_and_flags(node: Node) -> Node {
  match node {
    :record(members) =>
      :record(members.map(it => Named { ..it, node: with_only_texts_and_flags(it.node) }))
    :list(item) => :list(with_only_texts_and_flags(item))
    :flag => :flag
    else => :text
  }
}

fn path_to(edit samples: Samples, scope: [Named], is_wanted: fn(Node) -> Bool) -> Named? {
  samples.place(scope.filter(it => is_wanted(it.node)))
}

// Returns a shape that, for a full feed, shows every text that it reads.
fn showing_shape(edit samples: Samples, scope: [Named], depth: Int) -> Text {
  text = path_to(edit samples, scope, node => node is :text)?.name else `"a"`
  flag = path_to(edit samples, scope, node => node is :flag)?.name else "true"
  list = path_to(edit samples, scope, node => node is :list(_))
  match samples.below(if depth > 0 { 14 } else { 6 }) {
    0 => path_to(edit samples, scope, _ => true)?.name else "null"
    1 => "{text} + {path_to(edit samples, scope, node => node is :text)?.name else `"b"`}"
    2 if list is some(it) => "count({it.name})"
    6 => {
      entries = List.filled_by(2, _ => showing_shape(edit samples, scope, depth - 1))
      "(if {flag} then [{entries.join(", ")}] else null)"
    }
    7 | 8 => {
      members = List.filled_by(3, at => "k{at}: {showing_shape(edit samples, scope, depth - 1)}")
      "\{{members.join(", ")}}"
    }
    9..=13 if list is some(Named { name: path, node: :list(item) }) => {
      name = samples.new_name("x")
      inner = scope + reachable(name, item)
      test = path_to(edit samples, inner, node => node is :flag)
      filter = if test is some(it) and samples.below(2) == 0 { " if {it.name}" } else { "" }
      entries = List.filled_by(2, _ => showing_shape(edit samples, inner, depth - 1))
      "[for {name} in {path}{filter}: [{entries.join(", ")}]]"
    }
    else => text
  }
}

// This doesn't look at the handlers. After each event, it maps two whole feeds that agree so far:
// one that stops there, and one that has as much more as it can. Their outputs are the same up to
// some place, and a text has to be held exactly if it's still wanted after that place.
//
// A loop over held rows writes nothing until it can write every entry. So a text in a list's first
// item only has to be let go once it's been written.
fn check_held_texts(edit samples: Samples) {
  root = with_only_texts_and_flags(samples.root())
  shapes = List.filled_by(2, _ => showing_shape(edit samples, reachable("feed", root), 2))
  source = "feed json {declaration(root)} output [{shapes.join(", ")}]"
  parsed = parser.parse(source)
  compiled = compiler.compile(parsed)

  var feed = FullFeed { schema: parsed.schema }
  feed.add_item(schema.document, "")
  var machine = Machine.new(parsed, compiled, :compact), written = 0, arrived = List<Text>()
  for at, step in feed.steps {
    machine.handle(parsed.schema, compiled, step.event, bytes => written += bytes.size)
    if step.event is :value(_, :text(text)) { arrived.push(text) }

    var longer = FullFeed { schema: parsed.schema, steps: feed.steps[..=at] }
    longer.finish_with_more()
    (least, most) = (mapped_whole(parsed, feed.steps[..=at]), mapped_whole(parsed, longer.steps))
    var agreed = 0
    while agreed < least.size and least.get(agreed) == most.get(agreed) { agreed += 1 }

    held = Set.of(machine.holding.cells.flat_map(texts_in))
    wanted = arrived.filter(text => {
      from = if text.has('*') { written } else { max(agreed - text.size + 1, 0) }
      most.bytes[from..].contains(text)
    })

    expect (source, at, held.keys().sorted()) == (source, at, wanted.sorted())
  }
}

test "a text is held exactly while some output that can't be written yet needs it" (seed: u64) {
  set_time_limit(120s)
  var samples = Samples.new(seed)
  for _ in 0..10 { check_held_texts(edit samples) }
}

fn code_reads(code: Code, area: AreaId) -> Bool {
  match code {
    :constant(_) | :current => false
    :held(slot) => slot == :area(area)
    :call(_, arguments) => arguments.any(argument => code_reads(argument, area))
  }
}

// Storing in an area, or adding to it, isn't a use of it.
fn reads(statements: [Statement], area: AreaId) -> Bool {
  statements.any(statement => match statement {
    :put(_) | :drop(_) => false
    :write(code) | :set(_, code) | :add(_, _, code) => code_reads(code, area)
    :keep(_, columns, _) => columns.has(area)
    :when(code, yes, no) => code_reads(code, area) or reads(yes, area) or reads(no, area)
    :replay(_, rows, keys, _, body) =>
      rows == :area(area) or reads(body, area) or keys.any(key => code_reads(key.wanted, area))
    :judge(_, tests) => tests.any(code => code_reads(code, area))
  })
}

// Searches every way that a feed could go on from `start`, until the area's item closes.
fn is_read_after(declared: Schema, compiled: Program, start: Point, area: AreaId) -> Bool {
  var reached = Set<Point>(), pending: List<Point> = [start]
  while pending.pop() is some(point) {
    if point == declared.closing(compiled.areas[area].scope) { continue }
    var following: List<Point> = [point + 1]
    if declared.timeline[point] is :close(list) { following.push(declared.opening(list)) }
    for next in following {
      if not reached.has(next) { pending.push(next) }
      reached.add(next)
    }
  }

  reached.any(point => reads(compiled.handlers[point], area))
}

// This takes any mapping, with its filters, choices, summaries, lookups and checks.
test "an area is emptied by the last handler that can read it" (seed: u64) {
  set_time_limit(120s)
  var samples = Samples.new(seed)
  for round in 0..20 {
    root = samples.root()
    checks = reachable("feed", root).filter_map(it => {
      if round >= 10 and it.node is :list(item) {
        samples.check(it.name, item).text()
      } else {
        none
      }
    })

    source = "feed json {declaration(root)} {checks.join(" ")} output {samples.output(root)}"
    parsed = parser.parse(source)
    compiled = compiler.compile(parsed)
    for id: AreaId, area in compiled.areas {
      is_needed_after = List.filled_by(compiled.handlers.size, point => {
        declared = parsed.schema.fields[area.scope]
        declared.first <= point < declared.last
          and is_read_after(parsed.schema, compiled, point, id)
      })

      // An area that's needed after no handler can only be read as its item opens.
      last_use = is_needed_after.find_last_where(it => it).map(point => point + 1)
        else parsed.schema.opening(area.scope)
      expect (source, id, area.until) == (source, id, last_use)
      expect compiled.handlers.any(handler => reads(handler, id))
      expect compiled.handlers[last_use].has(:drop(id))

      // A field that's only used in its own handler needs no area.
      if area.purpose is :field(field) {
        expect (source, id, is_needed_after[parsed.schema.fields[field].first])
          == (source, id, true)
      }
    }
  }
}
