// A checked mapping: the wanted output, written as if the whole feed were in memory.
import ./schema { FieldId, Schema }
import ./value { Operation, Summary, Value }

pub type Variable = index of Mapping.variables

// A variable stands for each item of a list in turn. The list is a field of `parent`'s item.
pub data Binding { name: Text, parent: Variable, list: FieldId, line: Int }

// The variable whose one item is the whole feed. It's its own parent.
pub const feed = Variable(0)

// A field of a variable's item, with no other list between the two.
pub data Place { variable: Variable, field: FieldId }

pub type Expr =
  | constant(Value)
  | field(Place)
  | call(Operation, List<Expr>)
  | summary(Summary, Loop)

// A loop gives any number of entries, and any other shape gives exactly one.
pub type Shape =
  | value(Expr)
  | object(List<Member>)
  | list(List<Shape>)
  | choice(Expr, Shape, Shape)
  | each(Loop)

pub data Member { key: Text, shape: Shape }

// Gives the body's entries for each item that passes all the filters.
pub data Loop { variable: Variable, filters: List<Expr>, body: Shape }

// The output is an object or a list.
pub data Mapping { schema: Schema, variables: List<Binding>, output: Shape }

// Returns the list that a variable ranges over.
pub fn Mapping.source(self, variable: Variable) -> Place {
  Place { variable: @variables[variable].parent, field: @variables[variable].list }
}

// Says which fields the output mentions, along with the records and lists that lead to them.
pub fn Mapping.used_fields(self) -> SideTable<FieldId, Bool> {
  var used = SideTable<FieldId, Bool>.filled(@schema.fields, false)
  for place in @places_in_shape(@output) { used[place.field] = true }
  used[schema.document] = true

  // A field's members come after it, so going backward visits them first.
  for index in reverse 0..@schema.fields.size {
    field = FieldId(index)
    match @schema.fields[field].form {
      :record(members) => used[field] = members.any(member => used[member])
      :list(_) | :scalar(_) => {}
    }
  }

  used
}

// Returns each scalar that's read and each list that's looped over.
pub fn Mapping.places_in_shape(self, shape: Shape) -> List<Place> {
  match shape {
    :value(expr) => @places_in(expr)
    :object(members) => members.flat_map(member => @places_in_shape(member.shape))
    :list(entries) => entries.flat_map(entry => @places_in_shape(entry))
    :choice(condition, yes, no) =>
      @places_in(condition) + @places_in_shape(yes) + @places_in_shape(no)
    :each(each) => [@source(each.variable)] + @places_in_body(each)
  }
}

pub fn Mapping.places_in(self, expr: Expr) -> List<Place> {
  match expr {
    :constant(_) => []
    :field(place) => [place]
    :call(_, arguments) => arguments.flat_map(argument => @places_in(argument))
    :summary(_, each) => [@source(each.variable)] + @places_in_body(each)
  }
}

pub fn Mapping.places_in_body(self, each: Loop) -> List<Place> {
  each.filters.flat_map(filter => @places_in(filter)) + @places_in_shape(each.body)
}

pub fn Mapping.item_path(self, variable: Variable) -> Str {
  @schema.item_path(@variables[variable].list)
}
