// What a mapping compiles to: a handler for each point of the feed's timeline, and holding areas.
import ./holding { KeyStep }
import ./mapping { Mapping, Variable }
import ./schema { FieldId, Point }
import ./value { Operation, Summary, Value }
import ./writer { Token }

pub type AreaId = index of Program.areas

pub data Program { areas: List<Area>, handlers: List<List<Statement>> }

// An area is emptied at `until`, and belongs to the current item of the list `scope`.
pub data Area { purpose: Purpose, scope: FieldId, until: Point }

// A field's area belongs to the list that the field is in, and so do the rows of a list.
pub spec fn Area.is_scoped_right(self, mapping: Mapping) -> Bool {
  match @purpose {
    :field(field) => mapping.schema.fields.get(Int(field))?.scope == @scope
    :rows(held) => mapping.variables.get(Int(held.variable)) is some(binding)
      and mapping.variables.get(Int(binding.parent))?.list == @scope
    :decision | :total(_, _) => true
  }
}

pub spec fn Area.holds_only_mentioned(self, mapping: Mapping) -> Bool {
  if @purpose is :field(field) { mapping.mentions(Int(field)) } else { true }
}

pub type Purpose =
  | field(FieldId)            // a field that came too early
  | decision                  // whether a filter passed, or a branch was taken
  | total(Summary, Variable)  // a running total
  | rows(HeldList)            // some fields of each item of a list that came too early

// Each row is a copy of the areas in `columns`, as they were when an item closed.
pub data HeldList { variable: Variable, columns: List<AreaId>, reason: Reason }

// Why a loop can't run while its list goes by.
pub type Reason =
  | needs(FieldId)        // its body uses a field that's only complete later
  | paired_with(FieldId)  // its body uses the items of an unrelated list
  | inside(FieldId)       // the list around it is held
  | unjudged(FieldId)     // the item around it may yet be set aside
  | wanted_at(Point)      // its entries aren't wanted until then

// Where something is held: in an area, or in the row that a replay has reached.
pub type Slot = area(AreaId) | column(Variable, Size)

// `current` is the value that the handler was called with.
pub type Code = constant(Value) | current | held(Slot) | call(Operation, List<Code>)

// Limits a replay to the rows whose column equals `wanted`. If the variable isn't the replay's own,
// the column is that of some row inside them. One index serves all of a replay's keys.
pub data Key { variable: Variable, column: Size, wanted: Code }

// Where a shape's entries go.
pub type Sink = output | total(AreaId, Summary)

// A `replay` stops once its sink is a total that no more entries could change.
//
// `judge` has a test for each of a check's requirements. Unless they're all true, the item is set
// aside, and the rest of its closing handler doesn't run.
pub type Statement =
  | put(Token)
  | write(Code)
  | set(AreaId, Code)
  | add(AreaId, Summary, Code)
  | keep(AreaId, columns: List<AreaId>, key_path: List<KeyStep>)
  | drop(AreaId)
  | when(Code, yes: List<Statement>, no: List<Statement>)
  | replay(Variable, rows: Slot, List<Key>, Sink, List<Statement>)
  | judge(check: Size, tests: List<Code>)
