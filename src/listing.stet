// Prints a compiled program for a person to read.
import json
import ./mapping { Check, Mapping }
import ./program { AreaId, Code, Program, Purpose, Slot, Statement }
import ./schema { FieldId, Schema }
import ./tokens
import ./writer { Token }

type Listing {
  mapping: read Mapping,
  program: read Program,
  names: SideTable<AreaId, Text>,
  text: Text = "",
}

pub fn text(mapping: Mapping, program: Program) -> Text {
  var listing = Listing { mapping, program, names: area_names(mapping, program) }
  listing.add_skipped_fields()
  listing.add_areas()
  for point, handler in program.handlers {
    if handler.is_empty() { continue }
    listing.text.add("\non {mapping.schema.describe(point)}\n")
    if point == mapping.schema.closing(schema.document) { listing.add_allowances() }
    listing.add_block(handler, 1)
  }

  listing.text
}

fn area_names(mapping: Mapping, program: Program) -> SideTable<AreaId, Text> {
  var uses = Map<Text, Int>()
  SideTable<AreaId, Text>.filled_by(program.areas, area => {
    name = match area.purpose {
      :field(field) => short_name(mapping, field)
      :decision => "test"
      :total(summary, _) => summary.word()
      :rows(held) => short_name(mapping, mapping.variables[held.variable].list)
    }

    edit count = uses.get_or_insert(name, 0)
    count += 1
    if count == 1 { "${name}" } else { "${name}:{count}" }
  })
}

fn short_name(mapping: Mapping, field: FieldId) -> Text {
  name = mapping.schema.fields[field].name
  if name.is_empty() { "item" } else { tokens.spell(name) }
}

fn Listing.add_line(edit self, depth: Size, line: Str) { @text.add("{"  ".repeat(depth)}{line}\n") }

fn Listing.add_skipped_fields(edit self) {
  skipped = unused_inside(schema.root, @mapping.schema, @mapping.used_fields())
  @add_line(0, "skipped fields")
  if skipped.is_empty() { @add_line(1, "none") }
  for field in skipped { @add_line(1, @mapping.schema.fields[field].path) }
}

// Doesn't go on into a field that's unused itself.
fn unused_inside(
  field: FieldId,
  declared: Schema,
  used: SideTable<FieldId, Bool>,
) -> List<FieldId> {
  match declared.fields[field].form {
    :scalar(_) => if used[field] { [] } else { [field] }
    :list(item) => unused_inside(item, declared, used)
    :record(members) => members.flat_map(member => {
      if used[member] { unused_inside(member, declared, used) } else { [member] }
    })
  }
}

fn Listing.add_areas(edit self) {
  @add_line(0, "\nholding areas")
  for check in @mapping.checks {
    id = check.id else continue
    until = @mapping.schema.describe(@mapping.schema.closing(@mapping.list_of(check)))
    @add_line(1, "the report's id, {@mapping.schema.fields[id.field].path}, until {until}")
  }

  if @program.areas.is_empty() {
    if @mapping.checks.all(check => check.id is none) { @add_line(1, "none") }
    return
  }

  width = @names.items.map(name => name.char_count()).max() else panic("there's an area")
  for id: AreaId, area in @program.areas {
    until = @mapping.schema.describe(area.until)
    @add_line(1, "{@names[id].pad_end(width)}  {@contents(area.purpose)}, until {until}")
  }
}

fn Listing.contents(self, purpose: Purpose) -> Text {
  match purpose {
    :field(field) => @mapping.schema.fields[field].path
    :decision => "true or false"
    :total(summary, variable) => "{summary.word()} over {@mapping.item_path(variable)}"
    :rows(held) => "a row {@row(held.columns)} for each {@mapping.item_path(held.variable)}"
  }
}

fn Listing.row(self, columns: [AreaId]) -> Text {
  "({columns.map(id => copy @names[id]).join(", ")})"
}

fn Listing.add_block(edit self, statements: [Statement], depth: Size) {
  for index, statement in statements {
    previous = statements.get(index - 1)
    match statement {
      :put(token) => @add_words(depth, previous is some(:put(_)), "write", token_text(token))
      :write(code) => @add_words(depth, previous is some(:put(_)), "write", @code(code))
      :drop(area) => @add_words(depth, previous is some(:drop(_)), "drop", copy @names[area])
      :set(area, code) => @add_line(depth, "hold {@names[area]} = {@code(code)}")
      :add(area, :count, _) => @add_line(depth, "add one to {@names[area]}")
      :add(area, :join(separator), code) => @add_line(
        depth,
        "add {@code(code)} to {@names[area]}, separated by {json.quote(separator)}",
      )
      :add(area, _, code) => @add_line(depth, "add {@code(code)} to {@names[area]}")
      :keep(area, columns, _) => @add_line(depth, "keep {@row(columns)} in {@names[area]}")
      :when(code, yes, no) => {
        @add_line(depth, "if {@code(code)}")
        @add_block(yes, depth + 1)
        if not no.is_empty() { @add_line(depth, "else") }
        @add_block(no, depth + 1)
      }
      :replay(variable, rows, keys, _, body) => {
        tests =
          keys.map(key => "{@slot(:column(key.variable, key.column))} == {@operand(key.wanted)}")
        condition = if keys.is_empty() { "" } else { ", looking up {tests.join(" and ")}" }
        @add_line(depth, "for {@mapping.variables[variable].name} in {@slot(rows)}{condition}")
        @add_block(body, depth + 1)
      }
      :judge(check, tests) => @add_check(@mapping.checks[check], tests, depth)
    }
  }
}

fn Listing.add_check(edit self, check: Check, tests: [Code], depth: Size) {
  @add_line(depth, "check the item, and stop here if it's set aside")
  if check.id is some(id) {
    @add_line(depth + 1, "id {@mapping.schema.fields[id.field].path}")
  }

  for index, code in tests {
    reason = json.quote(check.requirements[index].reason)
    @add_line(depth + 1, "require {@code(code)} else {reason}")
  }
}

fn Listing.add_allowances(edit self) {
  for check in @mapping.checks {
    path = @mapping.schema.fields[@mapping.list_of(check)].path
    share = check.allowed_percent.map(it => ", or more than {it.text()}% are set aside") else ""
    @add_line(1, "refuse the feed if {path} keeps no item{share}")
  }
}

// Starts a line with the verb, or else continues the last one.
fn Listing.add_words(edit self, depth: Size, continues: Bool, verb: Str, words: Str) {
  if not continues { return @add_line(depth, "{verb} {words}") }
  _ = @text.pop()
  @text.add(" {words}\n")
}

fn token_text(token: Token) -> Text {
  match token {
    :open_object => "\{"
    :close_object => "}"
    :open_list => "["
    :close_list => "]"
    :key(key) => "{json.quote(key)}:"
  }
}

fn Listing.code(self, code: Code) -> Text {
  match code {
    :constant(value) => value.json()
    :current => "value"
    :held(slot) => @slot(slot)
    :call(operation, [left, right]) if operation.is_infix =>
      "{@operand(left)} {operation.symbol} {@operand(right)}"
    :call(operation, arguments) =>
      "{operation.symbol}({arguments.map(argument => @code(argument)).join(", ")})"
  }
}

fn Listing.operand(self, code: Code) -> Text {
  if code is :call(operation, _) and operation.is_infix { "({@code(code)})" } else { @code(code) }
}

fn Listing.slot(self, slot: Slot) -> Text {
  match slot {
    :area(area) => @names[area]
    :column(variable, column) => {
      for area in @program.areas {
        if area.purpose is :rows(held) and held.variable == variable {
          return "{@mapping.variables[variable].name}.{@names[held.columns[column]]}"
        }
      }

      panic("a replayed variable has rows")
    }
  }
}
