// A checked mapping: the wanted output, written as if the whole feed were in memory.
import ./number { Number }
import ./schema { FieldId, Schema }
import ./value { Operation, Summary, Value }

pub type Variable = index of Mapping.variables

// A variable stands for each item of a list in turn. The list is a field of `parent`'s item.
pub data Binding { name: Text, parent: Variable, list: FieldId, line: Int }

// The variable whose one item is the whole feed. It's its own parent.
pub const feed = Variable(0)

// A field of a variable's item, with no other list between the two.
pub data Place { variable: Variable, field: FieldId }

pub type Expr =
  | constant(Value)
  | field(Place)
  | call(Operation, List<Expr>)
  | summary(Summary, Loop)

// A loop gives any number of entries, and any other shape gives exactly one.
pub type Shape =
  | value(Expr)
  | object(List<Member>)
  | list(List<Shape>)
  | choice(Expr, Shape, Shape)
  | each(Loop)

pub data Member { key: Text, shape: Shape }

// Gives the body's entries for each item that passes all the filters.
pub data Loop { variable: Variable, filters: List<Expr>, body: Shape }

// An item meets this if all the conditions are true. They're what was written, split at each `and`.
pub data Requirement { conditions: List<Expr>, reason: Text }

// Decides which items of the variable's list are set aside. It uses no field outside the item.
pub data Check {
  variable: Variable,
  id: Place?,
  requirements: List<Requirement>,
  allowed_percent: Number?,
}

// The output is an object or a list.
pub data Mapping { schema: Schema, variables: List<Binding>, checks: List<Check>, output: Shape }

pub fn Mapping.list_of(self, check: Check) -> FieldId { @variables[check.variable].list }

// Returns the position of the list's check, if it has one.
pub fn Mapping.check_of(self, list: FieldId) -> Size? {
  @checks.find_where(check => @list_of(check) == list)
}

// How many levels the compiler and the handlers may have to recurse through.
pub fn Shape.depth(self) -> Int {
  1 + match self {
    :value(expr) => expr.depth()
    :object(members) => members.map(member => member.shape.depth()).max() else 0
    :list(entries) => entries.map(entry => entry.depth()).max() else 0
    :choice(condition, yes, no) => max(condition.depth(), max(yes.depth(), no.depth()))
    :each(each) => each.depth()
  }
}

pub fn Expr.depth(self) -> Int {
  1 + match self {
    :constant(_) | :field(_) => 0
    :call(_, arguments) => arguments.map(argument => argument.depth()).max() else 0
    :summary(_, each) => each.depth()
  }
}

// Each filter goes around all that follows it.
fn Loop.depth(self) -> Int {
  @filters.size + max(@filters.map(filter => filter.depth()).max() else 0, @body.depth())
}

// Whether each entry is sure to be missing if this field is.
pub fn Shape.needs(self, place: Place) -> Bool {
  match self {
    :value(expr) => expr.needs(place)
    :each(each) => each.body.needs(place)
    :object(_) | :list(_) | :choice(_, _, _) => false
  }
}

fn Expr.needs(self, place: Place) -> Bool {
  match self {
    :field(own) => own == place
    :call(operation, arguments) =>
      operation.needs_every_argument() and arguments.any(argument => argument.needs(place))
    :constant(_) | :summary(_, _) => false
  }
}

// Returns the list that a variable ranges over.
pub fn Mapping.source(self, variable: Variable) -> Place {
  Place { variable: @variables[variable].parent, field: @variables[variable].list }
}

// Whether the output or a check reads this scalar or loops over this list, anywhere in it.
pub spec fn Mapping.mentions(self, field: Int) -> Bool {
  @shape_mentions(@output, field) or any check in @checks { @check_mentions(check, field) }
}

pub spec fn Mapping.check_mentions(self, check: Check, field: Int) -> Bool {
  (@variables.get(Int(check.variable)) is some(binding) and Int(binding.list) == field)
    or (check.id is some(place) and Int(place.field) == field)
    or any requirement in check.requirements { @requirement_mentions(requirement, field) }
}

pub spec fn Mapping.requirement_mentions(self, requirement: Requirement, field: Int) -> Bool {
  any condition in requirement.conditions { @expr_mentions(condition, field) }
}

pub spec fn Mapping.shape_mentions(self, shape: Shape, field: Int) -> Bool {
  match shape {
    :value(expr) => @expr_mentions(expr, field)
    :object(members) => any member in members { @shape_mentions(member.shape, field) }
    :list(entries) => any entry in entries { @shape_mentions(entry, field) }
    :choice(condition, yes, no) =>
      @expr_mentions(condition, field) or @shape_mentions(yes, field) or @shape_mentions(no, field)
    :each(each) => @loop_mentions(each, field)
  }
}

pub spec fn Mapping.expr_mentions(self, expr: Expr, field: Int) -> Bool {
  match expr {
    :constant(_) => false
    :field(place) => Int(place.field) == field
    :call(_, arguments) => any argument in arguments { @expr_mentions(argument, field) }
    :summary(_, each) => @loop_mentions(each, field)
  }
}

pub spec fn Mapping.loop_mentions(self, each: Loop, field: Int) -> Bool {
  (@variables.get(Int(each.variable)) is some(binding) and Int(binding.list) == field)
    or @body_mentions(each, field)
}

pub spec fn Mapping.body_mentions(self, each: Loop, field: Int) -> Bool {
  (any filter in each.filters { @expr_mentions(filter, field) })
    or @shape_mentions(each.body, field)
}

pub spec fn has_field(places: [Place], field: Int) -> Bool {
  any place in places { Int(place.field) == field }
}

// Whether a field has the mark that it should, given the marks of its members.
pub spec fn Mapping.is_marked_right(self, used: [Bool], index: Int) -> Bool {
  require 0 <= index < used.size == @schema.fields.size

  used[index] == match @schema.fields[index].form {
    :record(members) => any member in members { used.get(Int(member)) == true }
    :list(_) => index == Int(schema.document) or @mentions(index)
    :scalar(_) => @mentions(index)
  }
}

// Says which fields the mapping mentions, along with the records and lists that lead to them.
pub fn Mapping.used_fields(self) -> SideTable<FieldId, Bool> {
  // A scalar or a list is marked exactly if it's mentioned, and a record if one of its members is
  // marked.
  claim result.items.size == @schema.fields.size
  claim every index in 0..@schema.fields.size { @is_marked_right(result.items, index) }

  var used = SideTable<FieldId, Bool>.filled(@schema.fields, false)
  places = @places_in_shape(@output) + @checks.flat_map(check => @places_in_check(check))
  for done, place in places {
    invariant every index, is_used in used.items { is_used == has_field(places[..done], index) }

    used[place.field] = true
  }

  used[schema.document] = true

  // A field's members come after it, so going backward visits them first.
  for index in reverse 0..@schema.fields.size {
    invariant every other in 0..@schema.fields.size {
      if other >= index or @schema.fields[other].form is not :record(_) {
        @is_marked_right(used.items, other)
      }
    }

    field = FieldId(index)
    match @schema.fields[field].form {
      :record(members) => used[field] = members.any(member => used[member])
      :list(_) | :scalar(_) => {}
    }
  }

  used
}

fn Mapping.places_in_check(self, check: Check) -> List<Place> {
  claim every field: Int { has_field(result, field) == @check_mentions(check, field) }

  var places: List<Place> = [@source(check.variable)]
  if check.id is some(place) { places.push(place) }
  places + check.requirements.flat_map(requirement => @places_in_requirement(requirement))
}

fn Mapping.places_in_requirement(self, requirement: Requirement) -> List<Place> {
  claim every field: Int {
    has_field(result, field) == @requirement_mentions(requirement, field)
  }

  requirement.conditions.flat_map(condition => @places_in(condition))
}

// Returns each scalar that's read and each list that's looped over.
pub fn Mapping.places_in_shape(self, shape: Shape) -> List<Place> {
  claim every field: Int { has_field(result, field) == @shape_mentions(shape, field) }

  match shape {
    :value(expr) => @places_in(expr)
    :object(members) => members.flat_map(member => @places_in_shape(member.shape))
    :list(entries) => entries.flat_map(entry => @places_in_shape(entry))
    :choice(condition, yes, no) =>
      @places_in(condition) + @places_in_shape(yes) + @places_in_shape(no)
    :each(each) => [@source(each.variable)] + @places_in_body(each)
  }
}

pub fn Mapping.places_in(self, expr: Expr) -> List<Place> {
  claim every field: Int { has_field(result, field) == @expr_mentions(expr, field) }

  match expr {
    :constant(_) => []
    :field(place) => [place]
    :call(_, arguments) => arguments.flat_map(argument => @places_in(argument))
    :summary(_, each) => [@source(each.variable)] + @places_in_body(each)
  }
}

pub fn Mapping.places_in_body(self, each: Loop) -> List<Place> {
  claim every field: Int { has_field(result, field) == @body_mentions(each, field) }

  in_filters = each.filters.flat_map(filter => @places_in(filter))
  prove every field: Int {
    has_field(in_filters, field) == any filter in each.filters { @expr_mentions(filter, field) }
  }

  in_filters + @places_in_shape(each.body)
}

pub fn Mapping.item_path(self, variable: Variable) -> Str {
  @schema.item_path(@variables[variable].list)
}
