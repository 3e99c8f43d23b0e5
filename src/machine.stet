// Runs a program's handlers as a feed's events arrive.
import ./event { Event, OutOfOrder }
import ./holding { Cell, Holding, Rows }
import ./mapping { Mapping }
import ./program { Code, Program, Sink, Slot, Statement }
import ./schema { FieldId, Point, Schema }
import ./value { Value }
import ./writer { Layout, Writer }

// The row that a replay has reached.
type Replay { rows: Frozen<Rows>, at: Size }

pub type Machine {
  pub readonly holding: Holding,
  writer: Writer,
  replays: List<Replay?>,  // for each variable
  next: Point = 0,         // the earliest point that the feed may still reach
  latest: FieldId = schema.document,
  pub readonly unmet: List<Size> = [],  // the requirements that the item last judged didn't meet
}
  claim every method { @holding.lists == old @holding.lists }

// A replay shares an area's rows, so emptying the area only lets them go if no replay is left.
pub spec fn Machine.has_no_replay(self) -> Bool {
  every replay in @replays { replay is none }
}

spec fn has_no_new_replay(before: [Replay?], after: [Replay?]) -> Bool {
  after.size == before.size
    and every index, replay in after { replay is none or before[index] is not none }
}

pub fn Machine.new(mapping: Mapping, program: Program, layout: Layout) -> Machine {
  proved require every area in program.areas { area.is_scoped_right(mapping) }

  claim result.has_no_replay()

  // An area that holds a field is emptied along with the list that the field is in.
  claim result.holding.lists.size == program.areas.size
  claim every index, area in program.areas {
    result.holding.lists[index] == Int(area.scope) and area.is_scoped_right(mapping)
  }

  Machine {
    holding: Holding.new(
      program.areas.map(area => Size(Int(area.scope))),
      mapping.schema.fields.size,
    ),
    writer: Writer.new(layout),
    replays: List.filled(mapping.variables.size, none),
  }
}

pub fn Machine.handle<E>(
  edit self,
  declared: Schema,
  program: Program,
  event: Event,
  send: fn([u8]) fails E,
) {
  // Whatever the handlers do, nothing of an item is left in its list's areas once it has closed.
  claim if succeeds and event is :close(list) {
    every area, cell in @holding.cells {
      if @holding.lists[area] == Int(list) { cell is :value(:missing) }
    }
  }

  claim if succeeds and (old self).has_no_replay() { @has_no_replay() }

  // Only its own events open and close an item.
  claim if succeeds {
    @holding.is_open == match event {
      :open(list) => (old @holding.is_open).with_item_at(Int(list), true)
      :value(_, _) | :misfit(_, _) => old @holding.is_open
      :close(list) => (old @holding.is_open).with_item_at(Int(list), false)
    }
  }

  (field, point) = event.place(declared)
  if point < @next { fail OutOfOrder { late: field, after: @latest } }
  @catch_up(declared, program, point, send)
  @latest = field
  @next = point + 1
  match event {
    :open(list) => {
      @holding.open_item(Int(list))
      @run(program.handlers[point], :missing, send)
    }
    :value(_, value) => @run(program.handlers[point], value, send)
    :close(list) => {
      @run(program.handlers[point], :missing, send)
      @holding.close_item(Int(list))
      @next = declared.opening(list)
    }
    :misfit(_, _) => panic("an item with a misfit is discarded")
  }

  @writer.flush(send)
}

// Forgets the checked item that's open, and runs none of the rest of its handlers. Its list is in
// no other, so any list but the document that has an item open is this one, or is inside it.
pub fn Machine.discard(edit self, declared: Schema, list: FieldId) {
  // Nothing of the item is left in any area, and nothing outside it has changed.
  claim every area, cell in @holding.cells {
    if @holding.lists[area] == Int(schema.document) {
      identical(cell, (old @holding.cells)[area])
    } else {
      cell is :value(:missing)
    }
  }

  claim identical(@writer, old @writer)

  for other in 1..@holding.is_open.size {
    invariant every done in 1..other { not @holding.is_open[done] }

    if @holding.is_open[other] { @holding.close_item(other) }
  }

  @latest = list
  @next = declared.opening(list)
}

// The feed has skipped the points before `point`. So the fields there are missing, and the lists
// there have no more items. Their handlers still have to run.
fn Machine.catch_up<E>(
  edit self,
  declared: Schema,
  program: Program,
  point: Point,
  send: fn([u8]) fails E,
) {
  claim @holding.is_open == old @holding.is_open
  claim if succeeds { has_no_new_replay(old @replays, @replays) }

  while @next < point {
    if declared.timeline[@next] is :open(list) { @next = declared.fields[list].last }
    @run(program.handlers[@next], :missing, send)
    @next += 1
  }
}

fn Machine.run<E>(edit self, statements: [Statement], current: Value, send: fn([u8]) fails E) {
  claim @holding.is_open == old @holding.is_open
  claim if succeeds { has_no_new_replay(old @replays, @replays) }

  for statement in statements {
    match statement {
      :put(token) => @writer.put(token)
      :write(code) => @writer.put_value(@evaluate(code, current))
      :set(area, code) => @holding.set(Int(area), @evaluate(code, current))
      :add(area, summary, code) => @holding.add(Int(area), summary, @evaluate(code, current))
      :keep(area, columns, key_path) =>
        @holding.keep(Int(area), columns.map(column => @holding.cells[Int(column)]), key_path)
      :drop(area) => @holding.set(Int(area), :missing)
      :when(code, yes, no) =>
        @run(if @evaluate(code, current).is_true() { yes } else { no }, current, send)
      :replay(variable, slot, keys, sink, body) => {
        // The area is still empty if no item was kept.
        :rows(rows) = copy @cell(slot) else continue
        wanted = keys.map(key => @evaluate(key.wanted, current))
        found = rows.look_up(wanted)
        count = if keys.is_empty() { rows.all.size } else { found.size }
        for index in 0..count {
          if @is_settled(sink) { break }
          at = if keys.is_empty() { index } else { found[index] }
          @replays[Int(variable)] = Replay { rows: copy rows, at }
          @run(body, current, send)
          @writer.flush(send)
        }

        @replays[Int(variable)] = none
      }
      :judge(_, tests) => {
        @unmet.clear()
        for index, code in tests {
          if not @evaluate(code, current).is_true() { @unmet.push(index) }
        }

        if not @unmet.is_empty() { return }
      }
    }
  }
}

fn Machine.is_settled(self, sink: Sink) -> Bool {
  sink is :total(area, summary)
    and @holding.cells[Int(area)] is :value(total)
    and summary.is_settled(total)
}

fn Machine.evaluate(self, code: Code, current: Value) -> Value {
  match code {
    :constant(value) => value
    :current => copy current
    :held(slot) => {
      :value(value) = @cell(slot) else panic("only a replay reads rows")
      value
    }
    :call(operation, arguments) =>
      operation.apply(arguments.map(argument => @evaluate(argument, current)))
  }
}

fn Machine.cell(self, slot: Slot) -> read Cell {
  match slot {
    :area(area) => @holding.cells[Int(area)]
    :column(variable, column) => {
      some(replay) = @replays[Int(variable)] else panic("a column is only read in its replay")
      replay.rows.all[replay.at][column]
    }
  }
}
