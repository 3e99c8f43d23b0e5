// Turns a mapping into handlers.
//
// The output has to be written in order, so the compiler walks it from start to finish with a
// *cursor*: the point of the feed's timeline at which the previous piece was written. Each piece
// goes in the handler for the cursor or for the last field that it uses, whichever is later. A
// field is held exactly when it's used from some handler other than its own.
//
// A loop *streams* if the cursor hasn't reached its list, and all that its body uses from outside
// comes before the list. Its body is then spread over the item's handlers in the same way. Any
// other loop is *replayed*: each item leaves a row of the fields that the body uses, and one later
// handler runs over the rows. A summary is a loop that adds to a total in place of the output, and
// so has a cursor of its own. A replay with a filter such as `c.id == p.category` is a *lookup*,
// which only runs over the rows that an index finds. The part `lookups` works those out.
//
// An item of a checked list is judged at the start of its closing handler, and no loop over the
// list runs its body before then. Until it's judged, an item only changes its own areas, so
// emptying those is all that it takes to set it aside.
part lookups

import ./holding { KeyStep }
import ./lifetimes
import ./mapping { Expr, Loop, Mapping, Place, Shape, Variable }
import ./program {
  Area, AreaId, Code, HeldList, Key, Program, Purpose, Reason, Sink, Slot, Statement,
}
import ./schema { FieldId, Point }
import ./value { Summary }
import ./writer { Token }

// The statements for a sink only run while the `guard` area, if there is one, holds true.
data Lane { sink: Sink, guard: AreaId? = none }

// Where some code runs: in which handler, and inside which replays. Any other variable that the
// code mentions stands for the item that's open in the feed.
data Site { point: Point, replays: List<Variable> = [] }

type Compiler {
  mapping: read Mapping,
  program: Program,
  field_areas: Map<FieldId, AreaId> = Map(),
  total_areas: Map<Variable, AreaId> = Map(),  // for each summary's loop
  columns: SideTable<Variable, List<AreaId>>,  // what each replay has read so far
}
  claim every area in @program.areas {
    area.is_scoped_right(@mapping) and area.holds_only_mentioned(@mapping)
  }
  claim every field, area in @field_areas {
    @program.areas.get(Int(area))?.purpose == :field(field)
  }
  claim every method { identical(@mapping, old @mapping) }

pub fn compile(mapping: Mapping) -> Program {
  claim every area in result.areas { area.is_scoped_right(mapping) }
  claim every area in result.areas { area.holds_only_mentioned(mapping) }

  var compiler = Compiler {
    mapping,
    program: Program { areas: [], handlers: List.filled(mapping.schema.timeline.size, []) },
    columns: SideTable.filled(mapping.variables, []),
  }

  // These come first, so that they're first in their handlers.
  for check in 0..mapping.checks.size { compiler.judge(check) }

  // The last bracket waits for the end of the feed, so the output of a feed that's refused is never
  // valid JSON.
  lane = Lane { sink: :output }
  (_, bracket) =
    compiler.stream_unclosed(mapping.output, mapping.schema.opening(schema.document), lane)
  compiler.emit(mapping.schema.closing(schema.document), lane, [:put(bracket)])

  var compiled = take compiler.program
  lifetimes.add_drops(edit compiled, mapping.schema)
  compiled
}

// Each condition is tested as soon as it can be, so that only its result waits for the item's end.
fn Compiler.judge(edit self, index: Size) {
  check = @mapping.checks[index]
  list = @mapping.list_of(check)
  var tests = List<Code>()
  for requirement in check.requirements {
    passed = @decide_all(requirement.conditions, list) else panic("a requirement has a condition")
    tests.push(:held(:area(passed)))
  }

  @program.handlers[@mapping.schema.closing(list)].push(:judge(index, tests))
}

// Spreads a shape over the handlers from `cursor` on, and returns the point at which it's finished.
fn Compiler.stream(edit self, shape: Shape, cursor: Point, lane: Lane) -> Point {
  proved require is_in_mapping(@mapping, shape)

  point = max(cursor, @ready(@mapping.places_in_shape(shape)))
  match shape {
    :object(_) | :list(_) if point > cursor => {
      (end, bracket) = @stream_unclosed(shape, cursor, lane)
      @emit(end, lane, [:put(bracket)])
    }
    :choice(condition, yes, no) if point > max(cursor, @ready(@mapping.places_in(condition))) =>
      @stream_choice(condition, yes, no, cursor, lane)
    :each(each) if @can_stream(each, cursor) => @stream_loop(each, lane)
    else => @emit(point, lane, @at_once(shape, Site { point }, lane.sink))
  }

  point
}

// Streams an object or a list, and returns where it got to and the bracket that has to follow.
fn Compiler.stream_unclosed(edit self, shape: Shape, start: Point, lane: Lane) -> (Point, Token) {
  proved require is_in_mapping(@mapping, shape)

  var cursor = start
  match shape {
    :object(members) => {
      @emit(cursor, lane, [:put(:open_object)])
      for member in members {
        @emit(cursor, lane, [:put(:key(member.key))])
        cursor = @stream(member.shape, cursor, lane)
      }

      (cursor, :close_object)
    }
    :list(entries) => {
      @emit(cursor, lane, [:put(:open_list)])
      for entry in entries { cursor = @stream(entry, cursor, lane) }
      (cursor, :close_list)
    }
    else => panic("only an object or a list has brackets")
  }
}

fn Compiler.stream_choice(
  edit self,
  condition: Expr,
  yes: Shape,
  no: Shape,
  cursor: Point,
  lane: Lane,
) {
  proved require is_in_mapping(@mapping, :choice(condition, yes, no))

  point = max(cursor, @ready(@mapping.places_in(condition)))
  is_yes = @decide(condition, point, lane)
  is_no = @new_area(:decision, @mapping.schema.scope_at(point))
  @emit(point, lane, [:set(is_no, :call(:opposite, [:held(:area(is_yes))]))])
  _ = @stream(yes, point, Lane { ..lane, guard: is_yes })
  _ = @stream(no, point, Lane { ..lane, guard: is_no })
}

fn Compiler.can_stream(self, each: Loop, cursor: Point) -> Bool {
  cursor < @mapping.schema.opening(@list_of(each.variable)) and @obstacle(each) is none
}

// Returns what the loop's body needs from outside, and can't have while the list goes by.
fn Compiler.obstacle(self, each: Loop) -> Reason? {
  source = @mapping.source(each.variable)
  places = outside(@mapping.places_in_body(each), each.variable)
  if places.first_where(place => not @encloses(place.variable, source.variable)) is some(place) {
    return :paired_with(@list_of(place.variable))
  }

  latest = try places.max_by(place => @ready([place]))
  if @ready([latest]) < @mapping.schema.opening(source.field) { none } else { :needs(latest.field) }
}

// Each filter is tested as soon as it can be, and guards all that follows.
fn Compiler.stream_loop(edit self, each: Loop, outer: Lane) {
  proved require is_in_mapping(@mapping, :each(each))

  list = @list_of(each.variable)
  var cursor = @mapping.schema.opening(list), lane = outer
  earliest = if @mapping.check_of(list) is none { cursor } else { @mapping.schema.closing(list) }
  end = max(earliest, @ready(@mapping.places_in_body(each)))
  filters = each.filters.sorted_by(filter => @ready(@mapping.places_in(filter)))
  for index, filter in filters {
    cursor = max(cursor, @ready(@mapping.places_in(filter)))
    if cursor == end {
      return @emit(
        end,
        lane,
        @filtered(filters[index..], each.body, Site { point: end }, lane.sink),
      )
    }

    lane.guard = @decide(filter, cursor, lane)
  }

  _ = @stream(each.body, max(cursor, earliest), lane)
}

// Returns an area that holds the condition's value. It stays empty if the lane isn't running.
fn Compiler.decide(edit self, condition: Expr, point: Point, lane: Lane) -> AreaId {
  proved require can_read(@mapping, condition, point)

  var block = List<Statement>()
  code = @code(condition, Site { point }, edit block)
  area = @new_area(:decision, @mapping.schema.scope_at(point))
  @emit(point, lane, block + [:set(area, code)])
  area
}

// Tests conditions as one of the list's items goes by. Returns an area that holds true if they all
// are, or none if there are none.
fn Compiler.decide_all(edit self, conditions: [Expr], list: FieldId) -> AreaId? {
  proved require every condition in conditions { is_in_mapping(@mapping, :value(condition)) }

  // A decision uses no sink, so any will do.
  var lane = Lane { sink: :output }
  for condition in conditions.sorted_by(it => @ready(@mapping.places_in(it))) {
    point = max(@mapping.schema.opening(list), @ready(@mapping.places_in(condition)))
    lane.guard = @decide(condition, point, lane)
  }

  lane.guard
}

// Returns statements that produce a whole shape in one handler, from what's been held.
fn Compiler.at_once(edit self, shape: Shape, site: Site, sink: Sink) -> List<Statement> {
  proved require can_write(@mapping, shape, site.point)

  var block = List<Statement>()
  match shape {
    :value(expr) => {
      code = @code(expr, site, edit block)
      block.push(match sink {
        :output => :write(code)
        :total(area, summary) => :add(area, summary, code)
      })
    }
    :object(members) => {
      block.push(:put(:open_object))
      for member in members {
        block.push(:put(:key(member.key)))
        block.append(@at_once(member.shape, site, sink))
      }

      block.push(:put(:close_object))
    }
    :list(entries) => {
      block.push(:put(:open_list))
      for entry in entries { block.append(@at_once(entry, site, sink)) }
      block.push(:put(:close_list))
    }
    :choice(condition, yes, no) => {
      code = @code(condition, site, edit block)
      block.push(:when(code, @at_once(yes, site, sink), @at_once(no, site, sink)))
    }
    :each(each) => block = @replay(each, site, sink)
  }

  block
}

fn Compiler.filtered(
  edit self,
  filters: [Expr],
  body: Shape,
  site: Site,
  sink: Sink,
) -> List<Statement> {
  proved require every filter in filters { can_read(@mapping, filter, site.point) }
  proved require can_write(@mapping, body, site.point)

  filter = filters.first() else return @at_once(body, site, sink)
  var block = List<Statement>()
  code = @code(filter, site, edit block)
  block + [:when(code, @filtered(filters[1..], body, site, sink), [])]
}

// Returns statements that run the loop over held rows. Each filter is tested as its item goes by,
// or else is left to the index, or else is tested on each row.
fn Compiler.replay(edit self, each: Loop, site: Site, sink: Sink) -> List<Statement> {
  proved require can_write(@mapping, :each(each), site.point)

  variable = each.variable
  late = each.filters.filter(
    filter => not @is_early(filter, variable) and @as_key_filter(filter, [variable]) is none
  )

  var block = List<Statement>(), keys = List<Key>()
  @add_keys(each, [], edit keys, site, edit block)
  body = @filtered(late, each.body, Site { ..site, replays: site.replays + [variable] }, sink)
  lookup = @lookup(each, keys, sink)
  rows = @hold_rows(each, lookup.path(), site)
  block + [:replay(variable, rows, lookup.keys(), sink, body)]
}

// Has each item leave a row of the columns that its replay reads, and returns where the rows are.
// An item that fails an early filter leaves none, and that filter's fields aren't kept.
fn Compiler.hold_rows(edit self, each: Loop, key_path: [KeyStep], site: Site) -> Slot {
  proved require is_in_mapping(@mapping, :each(each))

  variable = each.variable
  source = @mapping.source(variable)
  early = each.filters.filter(filter => @is_early(filter, variable))

  // `keep` uses no sink, so any will do.
  lane = Lane { sink: :output, guard: @decide_all(early, source.field) }
  columns = copy @columns[variable]
  reason = @obstacle(each) else @delay(source.variable, site)
  rows = @new_area(:rows(HeldList { variable, columns, reason }), @list_of(source.variable))
  @emit(@mapping.schema.closing(source.field), lane, [:keep(rows, columns, key_path)])
  @slot(source.variable, rows, site)
}

// Whether a filter can be tested as the variable's item goes by.
fn Compiler.is_early(self, filter: Expr, variable: Variable) -> Bool {
  @is_known_in(variable, @outer_places(filter))
}

// Says why a list in the parent's item is replayed at this site, though nothing in its body is
// late.
fn Compiler.delay(self, parent: Variable, site: Site) -> Reason {
  list = @list_of(parent)
  if site.replays.has(parent) { return :inside(list) }
  if @mapping.check_of(list) is not none and site.point == @mapping.schema.closing(list) {
    return :unjudged(list)
  }

  :wanted_at(site.point)
}

// Any statements that have to run just before the code are added to `block`.
fn Compiler.code(edit self, expr: Expr, site: Site, edit block: List<Statement>) -> Code {
  // No field is read in a handler that runs before the field has arrived.
  proved require can_read(@mapping, expr, site.point)

  // A field is the handler's own value, or else comes from its own area or a column copied from it.
  claim if expr is :field(place) {
    match result {
      :current => @mapping.schema.fields[place.field].last == site.point
      :held(slot) => @area_behind(slot) is some(area)
        and @program.areas.get(Int(area))?.purpose == :field(place.field)
      :constant(_) | :call(_, _) => false
    }
  }

  match expr {
    :constant(value) => :constant(value)
    :field(place) if @ready([place]) == site.point => :current
    :field(place) => :held(@slot(place.variable, @hold(place.field), site))
    :call(operation, arguments) =>
      :call(operation, arguments.map(argument => @code(argument, site, edit block)))
    :summary(summary, each) => {
      total = Code.held(@total(summary, each, site, edit block))
      empty = summary.when_empty()
      if empty is :missing { total } else { :call(:otherwise, [total, :constant(empty)]) }
    }
  }
}

fn Compiler.hold(edit self, field: FieldId) -> AreaId {
  proved require @mapping.mentions(Int(field))

  // No two fields share an area.
  claim @program.areas.get(Int(result))?.purpose == :field(field)

  if @field_areas.get(field) is some(area) { return area }
  area = @new_area(:field(field), @mapping.schema.fields[field].scope)
  @field_areas[field] = area
  @program.handlers[@mapping.schema.fields[field].first].push(:set(area, :current))
  area
}

// A summary that's settled within one item is worked out there, as early as it can be, so that only
// its result is held. Any other has to be worked out afresh where it's used.
fn Compiler.total(
  edit self,
  summary: Summary,
  each: Loop,
  site: Site,
  edit block: List<Statement>,
) -> Slot {
  proved require can_write(@mapping, :each(each), site.point)

  places = @outer_places(:summary(summary, each))
  owner = places.first_where(place => @is_known_in(place.variable, places))?.variable

  // One that a key wants is asked for again by that key's filter.
  if not @total_areas.has(each.variable) {
    scope = owner.map(it => @list_of(it)) else @mapping.schema.scope_at(site.point)
    area = @new_area(:total(summary, each.variable), scope)
    @total_areas[each.variable] = area
    if owner is none {
      block.push(:drop(area))
      block.append(@replay(each, site, :total(area, summary)))
    } else {
      _ = @stream(:each(each), @mapping.schema.opening(scope), Lane { sink: :total(area, summary) })
    }
  }

  area = @total_areas[each.variable]
  @slot(owner else return :area(area), area, site)
}

// Returns where to find an area of the variable's item. In a replay, that adds it to the rows.
fn Compiler.slot(edit self, variable: Variable, area: AreaId, site: Site) -> Slot {
  if site.replays.has(variable) { :column(variable, @column(variable, area)) } else { :area(area) }
}

spec fn Compiler.area_behind(self, slot: Slot) -> AreaId? {
  match slot {
    :area(area) => area
    :column(variable, column) => (try @columns.items.get(Int(variable))).get(column)
  }
}

fn Compiler.column(edit self, variable: Variable, area: AreaId) -> Size {
  edit columns = @columns[variable]
  columns.push_unique(area)
  columns.find(area) else panic("it was just added")
}

// Returns the point by which all these fields have arrived, or are known to be missing.
fn Compiler.ready(self, places: [Place]) -> Point {
  claim every field: Int {
    if mapping.has_field(places, field) { has_arrived(@mapping, field, result) }
  }

  places.map(place => @mapping.schema.fields[place.field].last).max() else 0
}

// Whether these places are all known by the time that one of the variable's items closes.
fn Compiler.is_known_in(self, variable: Variable, places: [Place]) -> Bool {
  places.all(place => @encloses(place.variable, variable))
    and @ready(places) < @mapping.schema.closing(@list_of(variable))
}

// Whether `inner`'s item is `outer`'s, or is inside it.
fn Compiler.encloses(self, outer: Variable, inner: Variable) -> Bool {
  outer == inner or (inner != mapping.feed and @encloses(outer, @mapping.variables[inner].parent))
}

// Returns the places that an expression uses, other than in the items of its own summaries.
fn Compiler.outer_places(self, expr: Expr) -> List<Place> {
  match expr {
    :constant(_) => []
    :field(place) => [place]
    :call(_, arguments) => arguments.flat_map(argument => @outer_places(argument))
    :summary(_, each) => outside(@mapping.places_in(expr), each.variable)
  }
}

// Leaves out the places of `first` and of the variables inside it. Variables are numbered in the
// order that they're written, so those have the higher numbers.
fn outside(places: [Place], first: Variable) -> List<Place> {
  places.filter(place => place.variable < first)
}

fn Compiler.list_of(self, variable: Variable) -> FieldId { @mapping.variables[variable].list }

// `lifetimes.add_drops` fills in `until`.
fn Compiler.new_area(edit self, purpose: Purpose, scope: FieldId) -> AreaId {
  proved require Area { purpose, scope, until: 0 }.is_scoped_right(@mapping)
  proved require if purpose is :field(field) { @mapping.mentions(Int(field)) }

  @program.areas.push(Area { purpose, scope, until: 0 })
  AreaId(@program.areas.size - 1)
}

fn Compiler.emit(edit self, point: Point, lane: Lane, statements: [Statement]) {
  edit handler = @program.handlers[point]
  guard = lane.guard else return handler.extend(statements)
  test = Code.held(:area(guard))
  if edit handler.last() is some(:when(code, guarded, [])) and code == test {
    return guarded.extend(statements)
  }

  handler.push(:when(test, statements, []))
}

// Whether the feed has gone as far as the end of this field, when it's at `point`.
spec fn has_arrived(mapping: Mapping, field: Int, point: Int) -> Bool {
  mapping.schema.fields.get(field) is some(declared) and declared.last <= point
}

spec fn is_in_mapping(mapping: Mapping, shape: Shape) -> Bool {
  every field: Int {
    if mapping.shape_mentions(shape, field) { mapping.mentions(field) }
  }
}

// Whether the mapping mentions each of the shape's fields, and they've all arrived by `point`.
spec fn can_write(mapping: Mapping, shape: Shape, point: Int) -> Bool {
  every field: Int {
    if mapping.shape_mentions(shape, field) {
      mapping.mentions(field) and has_arrived(mapping, field, point)
    }
  }
}

spec fn can_read(mapping: Mapping, expr: Expr, point: Int) -> Bool {
  every field: Int {
    if mapping.expr_mentions(expr, field) {
      mapping.mentions(field) and has_arrived(mapping, field, point)
    }
  }
}
