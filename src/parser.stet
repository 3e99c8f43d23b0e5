// Reads a mapping file. It resolves names and checks kinds as it goes, which it can do in one pass
// because the feed is declared first, and a loop names its variable before it uses it.
import scan { Scanner }
import ./mapping {
  Binding, Check, Expr, Loop, Mapping, Member, Place, Requirement, Shape, Variable,
}
import ./number { Number }
import ./schema
import ./tokens
import ./value { Kind, Operation, Summary }

// What's been parsed, before it's known whether it will be computed with, written or looped over.
type Term = place(Place) | scalar(Expr, Kind) | structure(Shape)

// `at` is where the term starts, for error messages.
data Located { term: Term, at: Size }

type Parser {
  input: Scanner,
  lines: scan.LineIndex,
  mapping: Mapping,  // Its output is filled in last.
  visible: List<Variable>,
}

// Brackets, chains of operators and filters all add to the output's depth, which `max_nesting`
// alone doesn't bound.
const max_total_depth = 10 * tokens.max_nesting

pub fn parse(source: Str) -> Mapping {
  var input = tokens.scanner(source)
  declared = schema.parse(edit input)
  feed = Binding { name: "feed", parent: mapping.feed, list: schema.document, line: 1 }
  var parser = Parser {
    input,
    lines: scan.LineIndex.new(source),
    mapping: Mapping { schema: declared, variables: [feed], checks: [], output: :list([]) },
    visible: [mapping.feed],
  }

  while tokens.eat_keyword(edit parser.input, "check") {
    check = parser.parse_check()
    parser.mapping.checks.push(check)
  }

  tokens.expect_keyword(edit parser.input, "output")
  parsed = parser.parse_term()
  output = parser.to_shape(parsed)
  if output is not (:object(_) | :list(_)) {
    fail parser.input.error_at(parsed.at, "the output has to be an object or a list")
  }

  if output.depth() > max_total_depth { fail TooDeep {} }
  parser.input.expect_end()
  Mapping { ..parser.mapping, output }
}

// Starts after the `check`. No item is in sight there, so the list can't be inside another.
fn Parser.parse_check(edit self) -> Check {
  at = tokens.start(edit @input)
  variable = @parse_binding()
  list = @mapping.variables[variable].list
  if @mapping.check_of(list) is not none {
    fail @input.error_at(at, "{@mapping.schema.fields[list].path} already has a check")
  }

  @input.expect_token("\{")
  @visible.push(variable)
  var check = Check { variable, id: none, requirements: [], allowed_percent: none }
  if tokens.eat_keyword(edit @input, "id") { check.id = @parse_id(variable) }
  while tokens.eat_keyword(edit @input, "require") { check.requirements.push(@parse_requirement()) }
  if tokens.eat_keyword(edit @input, "allow") { check.allowed_percent = @parse_percent() }
  _ = @visible.pop()
  if not @input.eat_token("}") {
    fail @input.error(
      "expected `}`: a check has an `id`, any `require`s and an `allow`, in that order"
    )
  }

  check
}

fn Parser.parse_id(edit self, item: Variable) -> Place {
  parsed = @parse_term()
  if @as_scalar(parsed.term) is some((:field(place), _)) and place.variable == item { return place }
  fail @input.error_at(parsed.at, "`id` has to name a scalar field of the item")
}

fn Parser.parse_requirement(edit self) -> Requirement {
  parsed = @parse_term()
  condition = @to_condition(parsed)
  if condition.depth() > max_total_depth { fail TooDeep {} }
  if @mapping.places_in(condition).first_where(it => it.variable == mapping.feed) is some(place) {
    path = @mapping.schema.fields[place.field].path
    fail @input.error_at(parsed.at, "a check can't use {path}, which is outside the item")
  }

  tokens.expect_keyword(edit @input, "else")
  reason = tokens.quoted(edit @input) else fail @input.error("expected a reason in quotes")
  Requirement { conditions: conjuncts(condition), reason }
}

fn Parser.parse_percent(edit self) -> Number {
  at = tokens.start(edit @input)
  if @parse_number(at) is some(percent)
      and percent.compare(Number.from_int(100)) <= 0
      and @input.eat_token("%") {
    return percent
  }

  fail @input.error_at(at, "expected a share from 0% to 100%")
}

// From the loosest to the tightest. A longer symbol comes before one that it starts with.
const precedence: List<List<Operation>> = [
  [:either],
  [:both],
  [:opposite],
  [:equal, :unequal, :at_most, :at_least, :less, :greater],
  [:otherwise],
  [:plus, :minus],
  [:times, :divided],
]

fn Parser.parse_term(edit self) -> Located { @parse_level(0) }

fn Parser.parse_level(edit self, level: Size) -> Located {
  max_depth tokens.max_nesting * 8

  at = tokens.start(edit @input)
  if level == precedence.size { return Located { term: @parse_primary(at), at } }
  if precedence[level] == [:opposite] {
    if not @eat_operator(:opposite) { return @parse_level(level + 1) }
    return Located { term: @call(:opposite, [@parse_level(level)], at), at }
  }

  @parse_chain(level, @parse_level(level + 1))
}

// This recurses, and doesn't loop, so that a long chain counts as the deep tree that it makes.
fn Parser.parse_chain(edit self, level: Size, take left: Located) -> Located {
  max_depth tokens.max_nesting

  at = tokens.start(edit @input)
  for operation in precedence[level] {
    if not @eat_operator(operation) { continue }
    term = @call(operation, [left, @parse_level(level + 1)], at)
    return @parse_chain(level, Located { term, at: left.at })
  }

  left
}

fn Parser.eat_operator(edit self, operation: Operation) -> Bool {
  symbol = operation.symbol
  if tokens.is_word(symbol) {
    tokens.eat_keyword(edit @input, symbol)
  } else {
    @input.eat_token(symbol)
  }
}

const number_characters = ascii_set("0123456789.")

// Returns none if no digit comes next.
fn Parser.parse_number(edit self, at: Size) -> Number? {
  if @input.peek_byte() is not some('0'..='9') { return none }
  number = Number.parse(@input.eat_while(number_characters))
    else fail @input.error_at(at, "this isn't a number")
  number
}

fn Parser.parse_primary(edit self, at: Size) -> Term {
  if tokens.quoted(edit @input) is some(text) { return :scalar(:constant(:text(text)), :text) }
  if @input.eat("\{") { return :structure(:object(@parse_members())) }
  if @input.eat("[") { return :structure(:list(@parse_entries())) }
  if @input.eat("(") {
    inner = @parse_term()
    @input.expect_token(")")
    return inner.term
  }

  if @input.eat("-") {
    zero = Located { term: :scalar(:constant(:number(Number.from_int(0))), :number), at }
    return @call(:minus, [zero, @parse_level(precedence.size)], at)
  }

  if @parse_number(at) is some(number) { return :scalar(:constant(:number(number)), :number) }

  word = tokens.word(edit @input)
  match word {
    "" => fail @input.error_at(at, "expected a value")
    "null" => :scalar(:constant(:missing), :null)
    "true" | "false" => :scalar(:constant(:flag(word == "true")), :flag)
    "if" => @parse_choice(at)
    "for" => fail @input.error_at(at, "a `for` belongs in […], or in a summary such as sum(…)")
    else => if @input.eat_token("(") {
      @parse_call(word, at)
    } else {
      :place(@parse_path(word, at))
    }
  }
}

fn Parser.parse_members(edit self) -> List<Member> {
  var members = List<Member>()
  while not @input.eat_token("}") {
    at = tokens.start(edit @input)
    key = tokens.name(edit @input)
    if members.any(member => member.key == key) {
      fail @input.error_at(at, "`{tokens.spell(key)}` is in this object twice")
    }

    @input.expect_token(":")
    members.push(Member { key, shape: @to_shape(@parse_term()) })
    _ = @input.eat_token(",")
  }

  members
}

fn Parser.parse_entries(edit self) -> List<Shape> {
  var entries = List<Shape>()
  while not @input.eat_token("]") {
    if tokens.eat_keyword(edit @input, "for") {
      (each, _) = @parse_loop()
      entries.push(:each(each))
    } else {
      entries.push(@to_shape(@parse_term()))
    }

    if not @input.eat_token(",") {
      @input.expect_token("]")
      break
    }
  }

  entries
}

fn Parser.parse_choice(edit self, at: Size) -> Term {
  condition = @parse_term()
  test = @to_condition(condition)
  tokens.expect_keyword(edit @input, "then")
  yes = @parse_term()
  tokens.expect_keyword(edit @input, "else")
  no = @parse_term()
  if @as_scalar(yes.term) is not none and @as_scalar(no.term) is not none {
    return @call(:choose, [condition, yes, no], at)
  }

  :structure(:choice(test, @to_shape(yes), @to_shape(no)))
}

// Starts after the `for`. Also returns the entries' kind, if they're scalars.
fn Parser.parse_loop(edit self) -> (Loop, Kind?) {
  max_depth tokens.max_nesting

  variable = @parse_binding()
  @visible.push(variable)

  var filters = List<Expr>()
  while tokens.eat_keyword(edit @input, "if") {
    filters.append(conjuncts(@to_condition(@parse_term())))
  }

  (body, kind) = @parse_loop_body()
  _ = @visible.pop()
  (Loop { variable, filters, body }, kind)
}

// Reads `item in list`.
fn Parser.parse_binding(edit self) -> Variable {
  name = tokens.word(edit @input)
  if name.is_empty() { fail @input.error("expected a name for the item") }
  tokens.expect_keyword(edit @input, "in")
  source = @parse_term()
  @bind(name, @to_list(source), source.at)
}

fn Parser.parse_loop_body(edit self) -> (Shape, Kind?) {
  if tokens.eat_keyword(edit @input, "for") {
    (inner, kind) = @parse_loop()
    return (:each(inner), kind)
  }

  @input.expect_token(":")
  body = @parse_term()
  (@to_shape(body), @as_scalar(body.term).map(((_, kind)) => kind))
}

// Splits `a and b`, so that each half can be tested as soon as its own fields have arrived.
fn conjuncts(condition: Expr) -> List<Expr> {
  if condition is :call(:both, halves) { halves.flat_map(conjuncts) } else { [condition] }
}

fn Parser.bind(edit self, name: Str, list: Place, at: Size) -> Variable {
  line = @lines.line_at(at)
  @mapping.variables.push(Binding { name, parent: list.variable, list: list.field, line })
  Variable(@mapping.variables.size - 1)
}

fn Parser.item_of(self, variable: Variable) -> Place {
  Place { variable, field: @mapping.schema.item(@mapping.variables[variable].list) }
}

fn Parser.parse_path(edit self, first: Str, at: Size) -> Place {
  var place = match @visible.last_where(variable => @mapping.variables[variable].name == first) {
    some(variable) => @item_of(variable)
    none => @member_of(@item_of(mapping.feed), first, at)
  }

  while @input.eat_token(".") {
    name_at = tokens.start(edit @input)
    name = tokens.name(edit @input)
    place = @member_of(place, name, name_at)
  }

  place
}

fn Parser.member_of(self, record: Place, name: Str, at: Size) -> Place {
  if @mapping.schema.member(record.field, name) is some(field) { return Place { ..record, field } }
  declared = @mapping.schema.fields[record.field]
  hint = if declared.form is :list(_) { ": it's a list, so loop over it with `for`" } else { "" }
  fail @input.error_at(at, "{declared.path} has no field `{tokens.spell(name)}`{hint}")
}

// Starts after the opening parenthesis.
fn Parser.parse_call(edit self, name: Str, at: Size) -> Term {
  if value.summary_named(name) is some(summary) { return @parse_summary(summary, at) }
  operation = Operation.all.first_where(known => known.symbol == name and not known.is_infix)
    else fail @input.error_at(at, "there's no function `{name}`")

  var arguments: List<Located> = [@parse_term()]
  while @input.eat_token(",") { arguments.push(@parse_term()) }
  @input.expect_token(")")
  if operation == :round and arguments is [_, places] and not is_count(places.term) {
    fail @input.error_at(places.at, "write the number of places as a whole number, such as 2")
  }

  @call(operation, arguments, at)
}

fn is_count(term: Term) -> Bool {
  term is :scalar(:constant(:number(number)), _) and number.to_size() is not none
}

fn Parser.parse_summary(edit self, named: Summary, at: Size) -> Term {
  (each, entries) = if tokens.eat_keyword(edit @input, "for") {
    @parse_loop()
  } else {
    list = @parse_term()
    @loop_over(@to_list(list), list.at)
  }

  summary = if named is :join(_) { Summary.join(@parse_separator()) } else { named }
  @input.expect_token(")")
  if summary is :count {
    return :scalar(:summary(:count, without_entries(each)), :number)
  }

  kind = entries else fail @input.error_at(at, "`{summary.word()}` doesn't take objects or lists")
  result = summary.result_kind(kind)
    else fail @input.error_at(at, "`{summary.word()}` doesn't take {kind.name} entries")
  :scalar(:summary(summary, each), result)
}

fn Parser.parse_separator(edit self) -> Text {
  @input.expect_token(",")
  tokens.quoted(edit @input) else fail @input.error("expected a separator in quotes")
}

// Counting doesn't look at the entries, so it mustn't count as using their fields.
fn without_entries(each: Loop) -> Loop {
  body: Shape = if each.body is :each(inner) {
    :each(without_entries(inner))
  } else {
    :value(:constant(:missing))
  }

  Loop { ..each, body }
}

fn Parser.call(self, operation: Operation, arguments: [Located], at: Size) -> Term {
  var exprs = List<Expr>(), kinds = List<Kind>()
  for argument in arguments {
    (expr, kind) = @as_scalar(argument.term)
      else fail @input.error_at(argument.at, "`{operation.symbol}` doesn't take objects or lists")
    exprs.push(expr)
    kinds.push(kind)
  }

  result = operation.result_kind(kinds) else {
    given = kinds.map(kind => kind.name).join(", ")
    fail @input.error_at(at, "`{operation.symbol}` doesn't take ({given})")
  }

  // Chains inside chains could get too deep even to measure, if that waited until the end.
  expr = Expr.call(operation, exprs)
  if expr.depth() > max_total_depth { fail TooDeep {} }
  :scalar(expr, result)
}

fn Parser.as_scalar(self, term: Term) -> (Expr, Kind)? {
  match term {
    :scalar(expr, kind) => (expr, kind)
    :place(place) if @mapping.schema.fields[place.field].form is :scalar(scalar) =>
      (:field(place), scalar.kind)
    :place(_) | :structure(_) => none
  }
}

fn Parser.to_condition(self, parsed: Located) -> Expr {
  some((expr, :flag)) = @as_scalar(parsed.term)
    else fail @input.error_at(parsed.at, "expected something that's true or false")
  expr
}

fn Parser.to_list(self, parsed: Located) -> Place {
  if parsed.term is :place(place) and @mapping.schema.fields[place.field].form is :list(_) {
    return place
  }

  fail @input.error_at(parsed.at, "expected one of the feed's lists")
}

fn Parser.to_shape(edit self, parsed: Located) -> Shape {
  match parsed.term {
    :place(place) => @copy_of(place, parsed.at)
    :scalar(expr, _) => shape_of(expr)
    :structure(shape) => shape
  }
}

// As a shape, an `if` can write the branch that it takes without waiting for the other's fields.
fn shape_of(expr: Expr) -> Shape {
  :call(:choose, [condition, yes, no]) = expr else return :value(expr)
  :choice(condition, shape_of(yes), shape_of(no))
}

// Spells out a copy of a field, with all that's declared inside it.
fn Parser.copy_of(edit self, place: Place, at: Size) -> Shape {
  form = @mapping.schema.fields[place.field].form
  match form {
    :scalar(_) => :value(:field(place))
    :list(_) => :list([:each(@loop_over(place, at).0)])
    :record(members) => :object(members.map(field => {
      Member {
        key: copy @mapping.schema.fields[field].name,
        shape: @copy_of(Place { ..place, field }, at),
      }
    }))
  }
}

// Makes `for item in list: item`. Also returns the items' kind, if they're scalars.
fn Parser.loop_over(edit self, list: Place, at: Size) -> (Loop, Kind?) {
  variable = @bind("item", list, at)
  item = @item_of(variable)
  body = @copy_of(item, at)
  (Loop { variable, filters: [], body }, @as_scalar(:place(item)).map(((_, kind)) => kind))
}
