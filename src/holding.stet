// The holding areas of a running program. Each belongs to one of the feed's lists, and this module
// is what keeps an item's data from outliving the item, whatever the handlers do.
import ./totals
import ./value { Summary, Value }

// An empty area holds a missing value. Rows are frozen so that a replay, or a row of an outer list,
// can share them without a copy.
pub type Cell = value(Value) | rows(Frozen<Rows>)

// A row's keys are found by following a path of these. `key` takes the value in a column, and
// `rows` goes on in any one of the rows that a column holds, as from a product to its variants.
// `present` takes nothing, but only goes on if the column's value isn't missing.
pub type KeyStep = key(column: Size) | rows(column: Size) | present(column: Size)

// What's been kept of a list's items, a row for each. If the rows have a key path, `by_keys` has
// the positions of those with each combination of keys.
pub type Rows {
  pub readonly all: List<List<Cell>> = [],
  pub readonly key_path: List<KeyStep>,
  by_keys: Map<List<Value>, List<Size>> = Map(),
}
  claim every keys: List<Value> { (@by_keys.get(keys) else []) == scan(@all, @key_path, keys) }

// Whether this row's key equals `wanted`, as `Operation.equal` is proved to mean it.
pub spec fn has_key(row: [Cell], column: Size, wanted: Value) -> Bool {
  row.get(column) is some(:value(key)) and key is not :missing and key == wanted
}

pub spec fn has_keys(row: [Cell], path: [KeyStep], wanted: [Value]) -> Bool {
  step = path.first() else return wanted.is_empty()
  match step {
    :key(column) =>
      wanted.size > 0 and has_key(row, column, wanted[0]) and has_keys(row, path[1..], wanted[1..])
    :rows(column) => row.get(column) is some(:rows(rows))
      and any inner in rows.all { has_keys(inner, path[1..], wanted) }
    :present(column) =>
      row.get(column) is not some(:value(:missing)) and has_keys(row, path[1..], wanted)
  }
}

// Finds rows without an index.
pub spec fn scan(rows: [List<Cell>], path: [KeyStep], wanted: [Value]) -> [Int] {
  claim every position in result { position < rows.size }

  last = rows.last() else return []
  scan(rows[..rows.size - 1], path, wanted)
    + if path.size > 0 and has_keys(last, path, wanted) { [rows.size - 1] } else { [] }
}

// Returns the positions of the rows whose keys equal `wanted`.
pub fn Rows.look_up(self, wanted: List<Value>) -> [Size] {
  // The index finds the same rows as testing each one would, in the same order.
  claim result == scan(@all, @key_path, wanted)

  @by_keys.get(wanted) else []
}

spec fn can_be_found(row: [Cell], path: [KeyStep]) -> Bool {
  path.is_empty() or any wanted: List<Value> { has_keys(row, path, wanted) }
}

// A row that no lookup could find isn't kept, as when one of its keys is missing.
fn Rows.add(edit self, row: [Cell]) {
  claim @key_path == old @key_path
  claim if can_be_found(row, @key_path) {
    identical(@all, old @all + [row])
  } else {
    identical(@all, old @all)
  }

  if not @key_path.is_empty() {
    combinations = keys_in(row, @key_path)
    if combinations.is_empty() { return }
    for done, keys in combinations {
      invariant every other: List<Value> {
        (@by_keys.get(other) else [])
          == scan(@all, @key_path, other)
            + if combinations[..done].has(other) { [@all.size] } else { [] }
      }

      // Two of the rows inside it may have the same keys.
      edit positions = @by_keys.get_or_insert(keys, [])
      if positions.last() != @all.size { positions.push(@all.size) }
    }
  }

  @all.push(row)
}

// Returns each combination of keys that finds the row.
fn keys_in(row: [Cell], path: [KeyStep]) -> List<List<Value>> {
  claim every wanted: List<Value> { result.has(wanted) == has_keys(row, path, wanted) }

  step = path.first() else return [[]]
  match step {
    :key(column) => {
      :value(key) = row[column] else panic("a key is a field")
      if key is :missing { return [] }
      var combinations = keys_in(row, path[1..])
      for edit keys in combinations { keys.insert(0, key) }
      combinations
    }
    :rows(column) => {
      // The column is still empty if no item was kept.
      :rows(rows) = row[column] else return []
      rows.all.flat_map(inner => keys_in(inner, path[1..]))
    }
    :present(column) => if row[column] is :value(:missing) { [] } else { keys_in(row, path[1..]) }
  }
}

pub type Holding {
  pub readonly cells: List<Cell>,
  pub readonly lists: List<Size>,    // the list that each area belongs to
  pub readonly is_open: List<Bool>,  // whether each list is in the middle of an item
}
  claim @cells.size == @lists.size
  claim every list in @lists { list < @is_open.size }

  // Between items, a list's areas hold nothing.
  claim every area, cell in @cells { @is_open[@lists[area]] or cell is :value(:missing) }

pub fn Holding.new(lists: [Size], list_count: Size) -> Holding {
  require lists.all(list => list < list_count)
  claim result.lists == lists

  Holding {
    cells: List.filled(lists.size, Cell.value(:missing)),
    lists,
    is_open: List.filled(list_count, false),
  }
}

pub fn Holding.open_item(edit self, list: Size) {
  require list < @is_open.size and not @is_open[list]

  // An item starts with nothing left over from the one before it.
  claim every area, cell in @cells {
    if @lists[area] == list { cell is :value(:missing) }
  }

  claim identical(@cells, old @cells) and @lists == old @lists

  @is_open[list] = true
}

pub fn Holding.close_item(edit self, list: Size) {
  require list < @is_open.size
  claim not @is_open[list] and @lists == old @lists

  // What's held for the items around it stays.
  claim every area, cell in @cells {
    if @lists[area] != list { identical(cell, (old @cells)[area]) }
  }

  for area in 0..@cells.size {
    if @lists[area] == list { @cells[area] = :value(:missing) }
  }

  @is_open[list] = false
}

pub fn Holding.is_in_use(self, area: Size) -> Bool { area < @lists.size and @is_open[@lists[area]] }

spec fn differ_only_at(area: Size, before: Holding, after: Holding) -> Bool {
  after.lists == before.lists
    and after.is_open == before.is_open
    and every other, cell in after.cells { other == area or identical(cell, before.cells[other]) }
}

pub fn Holding.set(edit self, area: Size, take value: Value) {
  require @is_in_use(area)
  claim @cells[area] is :value(held) and held == old value
  claim differ_only_at(area, old self, self)

  @cells[area] = :value(value)
}

pub fn Holding.add(edit self, area: Size, summary: Summary, take entry: Value) {
  require @is_in_use(area)
  claim if (old @cells)[area] is :value(before)
      and totals.added(summary, before, entry) is some(after) {
    @cells[area] is :value(held) and held == after
  }

  claim differ_only_at(area, old self, self)

  :value(total) = edit @cells[area] else panic("an area for a total never holds rows")
  summary.add(edit total, entry)
}

spec fn rows_in(cell: Cell) -> [List<Cell>] {
  if cell is :rows(rows) { rows.all } else { [] }
}

pub fn Holding.keep(edit self, area: Size, row: [Cell], key_path: [KeyStep] = []) {
  require @is_in_use(area)

  // The row goes after those that the area has, unless no lookup could find it.
  claim @cells[area] is :rows(rows)
    and (not can_be_found(row, rows.key_path)
      or identical(rows.all, rows_in((old @cells)[area]) + [row]))
  claim differ_only_at(area, old self, self)

  if @cells[area] is :value(_) { @cells[area] = :rows(Frozen.of(Rows { key_path })) }
  if edit @cells[area] is :rows(frozen) { frozen.edit_value(rows => rows.add(row)) }
}
