// The `feed` half of a mapping file: which fields a seller sends, and in what order.
//
// That order gives a timeline of *points*, at each of which a handler can run. A scalar has one
// point. A list has one where an item opens, the item's own points, one where the item closes, and
// one where the list ends. Those between the opening and the closing come again for each item.
import scan { Scanner }
import ./tokens
import ./value { Kind }

pub type FieldId = index of Schema.fields

// A position on the timeline.
pub type Point = Size

pub table Scalar | kind: Kind | expected: Str {
  text           | :text      | "text"
  number         | :number    | "a number such as 1234.56"
  comma_number   | :number    | "a number such as 1.234,56"
  flag           | :flag      | "true or false"
}

pub type Form = scalar(Scalar) | record(List<FieldId>) | list(item: FieldId)

pub data Field {
  name: Text,
  path: Text,  // as in `products[].sku`
  form: Form,
  scope: FieldId,  // the innermost list that it's inside
  first: Point,
  last: Point,
}

pub type Milestone = open(FieldId) | value(FieldId) | close(FieldId) | end(FieldId)

pub type Format = json | xml(root_name: Text)

pub type Schema {
  pub readonly format: Format,
  pub readonly fields: List<Field>,
  pub readonly timeline: List<Milestone>,
}
  // A field's `scope` really is the innermost list around it, and its parts come after it.
  claim every index, field in @fields {
    match field.form {
      :scalar(_) => true
      :record(members) => every member in members {
        is_part(@fields, member, index, Int(field.scope))
      }
      :list(item) => is_part(@fields, item, index, index)
    }
  }

  // The first field is the document.
  claim @fields.first()?.form is not some(:scalar(_))

spec fn is_part(fields: [Field], part: FieldId, whole: Int, scope: Int) -> Bool {
  whole < Int(part) < fields.size and Int(fields[Int(part)].scope) == scope
}

// Parsing one field adds others, but moves none to another list.
spec fn keeps_scopes(before: [Field], after: [Field]) -> Bool {
  before.size <= after.size and every index, field in before { after[index].scope == field.scope }
}

// The document counts as a list whose only item is the root. That puts every other field inside
// some list, so the top level needs no special handling.
pub const document = FieldId(0)

pub const root = FieldId(1)

pub fn Schema.item(self, list: FieldId) -> FieldId {
  :list(item) = @fields[list].form else panic("only a list has items")
  item
}

// Returns a path such as `products[]`.
pub fn Schema.item_path(self, list: FieldId) -> Str { @fields[@item(list)].path }

pub fn Schema.opening(self, list: FieldId) -> Point { @fields[list].first }

pub fn Schema.closing(self, list: FieldId) -> Point { @fields[list].last - 1 }

// Returns the innermost list that has an item open at this point.
pub fn Schema.scope_at(self, point: Point) -> FieldId {
  match @timeline[point] {
    :open(list) | :close(list) => list
    :value(field) | :end(field) => @fields[field].scope
  }
}

// Returns none unless `record` is a record that has such a member.
pub fn Schema.member(self, record: FieldId, name: [u8]) -> FieldId? {
  :record(members) = @fields[record].form else return none
  members.first_where(member => @fields[member].name.bytes == name)
}

pub fn Schema.describe(self, point: Point) -> Text {
  match @timeline[point] {
    :open(list) => "open {@item_path(list)}"
    :value(field) => "value {@fields[field].path}"
    :close(list) => "close {@item_path(list)}"
    :end(list) => "close {@fields[list].path}"
  }
}

pub fn parse(edit input: Scanner) -> Schema {
  tokens.expect_keyword(edit input, "feed")
  var schema = Schema { format: parse_format(edit input), fields: [], timeline: [] }
  _ = schema.add_field("", "", document)
  schema.parse_items(edit input, document, "feed")
  schema.fields[document].last = schema.timeline.size - 1
  schema
}

fn parse_format(edit input: Scanner) -> Format {
  if tokens.eat_keyword(edit input, "json") { return :json }
  if not tokens.eat_keyword(edit input, "xml") { fail input.error("expected `json` or `xml`") }
  root_name =
    tokens.quoted(edit input) else fail input.error("expected the root element's name in quotes")
  if input.skip_to_token() != '{' { fail input.error("expected `\{`") }
  :xml(root_name)
}

// The field's form and its last point are filled in once they've been parsed.
fn Schema.add_field(edit self, name: Str, path: Str, scope: FieldId) -> FieldId {
  first = @timeline.size
  @fields.push(Field { name, path, form: :record([]), scope, first, last: first })
  FieldId(@fields.size - 1)
}

fn Schema.parse_field(
  edit self,
  edit input: Scanner,
  name: Str,
  path: Str,
  scope: FieldId,
) -> FieldId {
  max_depth tokens.max_nesting
  proved require @fields.size > 0
  claim keeps_scopes(old @fields, @fields)
  claim if succeeds { is_part(@fields, result, old @fields.size - 1, Int(scope)) }

  field = @add_field(name, path, scope)
  at = tokens.start(edit input)
  if input.eat("[") {
    @parse_items(edit input, field, "{path}[]")
    input.expect_token("]")
  } else if input.eat("\{") {
    @parse_members(edit input, field)
  } else {
    scalar = Scalar.from_name(tokens.word(edit input))
      else fail input.error_at(at, "expected text, number, comma_number, flag, \{…} or […]")
    @fields[field].form = :scalar(scalar)
    @timeline.push(:value(field))
  }

  @fields[field].last = @timeline.size - 1
  field
}

fn Schema.parse_items(edit self, edit input: Scanner, list: FieldId, item_path: Str) {
  proved require Int(list) < @fields.size
  claim keeps_scopes(old @fields, @fields)

  @timeline.push(:open(list))
  item = @parse_field(edit input, "", item_path, list)
  @fields[list].form = :list(item)
  @timeline.extend([:close(list), :end(list)])
}

fn Schema.parse_members(edit self, edit input: Scanner, record: FieldId) {
  proved require Int(record) < @fields.size
  claim keeps_scopes(old @fields, @fields)

  scope = @fields[record].scope
  prefix = if record == root { "" } else { "{@fields[record].path}." }
  var members = List<FieldId>()
  while not input.eat_token("}") {
    invariant every member in members { is_part(@fields, member, Int(record), Int(scope)) }

    at = tokens.start(edit input)
    name = tokens.name(edit input)
    if members.any(member => @fields[member].name == name) {
      fail input.error_at(at, "`{tokens.spell(name)}` is declared twice")
    }

    input.expect_token(":")
    member = @parse_field(edit input, name, prefix + tokens.spell(name), scope)
    if @format is :xml(_) and @xml_problem(member, members) is some(problem) {
      fail input.error_at(at, problem)
    }

    members.push(member)
    _ = input.eat_token(",")
  }

  @fields[record].form = :record(members)
}

// Says why no XML element could have this member after the earlier ones.
fn Schema.xml_problem(self, member: FieldId, earlier: [FieldId]) -> Str? {
  field = @fields[member]
  if field.name.starts_with("@") or field.name == "#text" {
    if field.form is not :scalar(_) { return "an attribute or #text can't be a record or a list" }
    if not earlier.all(other => @fields[other].name.starts_with("@")) {
      return "only attributes can come before an attribute or #text"
    }
  }

  if earlier.any(other => @fields[other].name == "#text") { return "#text has to come last" }
  if field.form is :list(item) and @fields[item].form is :list(_) {
    return "XML has no list of lists, so name the inner element, as in [\{ name: […] }]"
  }

  none
}
