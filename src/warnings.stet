// Says where a program's memory can grow with the feed. Only rows and joined texts can: every other
// area holds a single value.
import ./mapping { Mapping, Variable }
import ./program { AreaId, HeldList, Program }
import ./schema { FieldId }

// `line` is that of the loop in the mapping file.
pub data Warning { line: Int, message: Text }

pub fn of(mapping: Mapping, program: Program) -> List<Warning> {
  // Each area for rows or for a joined text gets its warning.
  claim result.size == program.areas.count(area => area.purpose is :rows(_) | :total(:join(_), _))

  var warnings = List<Warning>()
  for id: AreaId, area in program.areas {
    (variable, why) = match area.purpose {
      :rows(held) => (held.variable, "{contents(mapping, program, held)}, {cause(mapping, held)}")
      :total(:join(_), variable) => (variable, "`join` makes one text of them all")
      :total(_, _) | :field(_) | :decision => continue
    }

    warnings.push(Warning {
      line: mapping.variables[variable].line,
      message: "memory grows with {growth(mapping, variable, reach(program, id))}: {why}",
    })
  }

  warnings.sorted_by(warning => warning.line)
}

// Returns the list for one of whose items the area's contents pile up. That's wider than the area's
// own scope if it's copied into rows.
fn reach(program: Program, id: AreaId) -> FieldId {
  for outer: AreaId, area in program.areas {
    if area.purpose is :rows(held) and held.columns.has(id) { return reach(program, outer) }
  }

  program.areas[id].scope
}

fn growth(mapping: Mapping, variable: Variable, scope: FieldId) -> Text {
  within = if scope == schema.document {
    "the whole feed"
  } else {
    "one {mapping.schema.item_path(scope)}"
  }

  "each {mapping.item_path(variable)} in {within}"
}

fn contents(mapping: Mapping, program: Program, held: HeldList) -> Text {
  names = held.columns.map(column => match program.areas[column].purpose {
    :field(field) => copy mapping.schema.fields[field].path
    :total(summary, variable) => "the {summary.word()} over {mapping.item_path(variable)}"
    :rows(inner) => "the rows of {mapping.item_path(inner.variable)}"
    :decision => panic("a decision is never kept in a row")
  })

  "it holds {if names.is_empty() { "an empty row" } else { names.join(", ") }}"
}

fn cause(mapping: Mapping, held: HeldList) -> Text {
  list = mapping.schema.fields[mapping.variables[held.variable].list]
  match held.reason {
    :needs(field) => {
      needed = mapping.schema.fields[field]
      if needed.first > list.last {
        "because {needed.path} comes later in the feed"
      } else {
        "because each item's entry depends on all of {needed.path}"
      }
    }
    :paired_with(other) => "because they're matched with each {mapping.schema.item_path(other)}"
    :inside(outer) => "because {mapping.schema.item_path(outer)} is held"
    :unjudged(outer) => "because {mapping.schema.item_path(outer)} isn't judged until it closes"
    :wanted_at(point) => "because they aren't wanted until {mapping.schema.describe(point)}"
  }
}
