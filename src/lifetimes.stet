// Works out how long each holding area is needed.
import ./program { AreaId, Code, Program, Slot, Statement }
import ./schema { FieldId, Point, Schema }

// Has each area emptied by the last handler that mentions it.
pub fn add_drops(edit program: Program, declared: Schema) {
  claim program.areas.size == old program.areas.size
  claim every index, area in program.areas {
    area.scope == (old program.areas)[index].scope
      and area.purpose == (old program.areas)[index].purpose
  }

  for point in 0..program.handlers.size {
    for id in areas_in(program.handlers[point]) {
      edit area = program.areas[id]
      area.until = max(area.until, last_time(declared, point, area.scope))
    }
  }

  for id: AreaId, area in program.areas { program.handlers[area.until].push(:drop(id)) }
}

// A point inside a list comes again for each item. So from the view of an item of `scope`, it's
// only over when the outermost list between the two has ended.
fn last_time(declared: Schema, point: Point, scope: FieldId) -> Point {
  list = declared.scope_at(point)
  if list == scope { point } else { last_time(declared, declared.fields[list].last, scope) }
}

fn areas_in(statements: [Statement]) -> List<AreaId> {
  statements.flat_map(statement => match statement {
    :put(_) => List<AreaId>()
    :write(code) => areas_in_code(code)
    :set(area, code) | :add(area, _, code) => areas_in_code(code) + [area]
    :keep(area, columns, _) => columns + [area]
    :drop(area) => [area]
    :when(code, yes, no) => areas_in_code(code) + areas_in(yes) + areas_in(no)
    :replay(_, rows, keys, _, body) =>
      areas_in_slot(rows) + keys.flat_map(key => areas_in_code(key.wanted)) + areas_in(body)
    :judge(_, tests) => tests.flat_map(areas_in_code)
  })
}

fn areas_in_code(code: Code) -> List<AreaId> {
  match code {
    :constant(_) | :current => []
    :held(slot) => areas_in_slot(slot)
    :call(_, arguments) => arguments.flat_map(areas_in_code)
  }
}

fn areas_in_slot(slot: Slot) -> List<AreaId> {
  if slot is :area(area) { [area] } else { [] }
}
