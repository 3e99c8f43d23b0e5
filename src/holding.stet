// The holding areas of a running program. Each belongs to one of the feed's lists, and this module
// is what keeps an item's data from outliving the item, whatever the handlers do.
import ./totals
import ./value { Summary, Value }

// An empty area holds a missing value. Rows are frozen so that a replay, or a row of an outer list,
// can share them without a copy.
pub type Cell = value(Value) | rows(Frozen<Rows>)

// What's been kept of a list's items, a row for each. If the rows have key columns, `by_keys` has
// the positions of those with each combination of keys.
pub type Rows {
  pub readonly all: List<List<Cell>> = [],
  pub readonly key_columns: List<Size>,
  by_keys: Map<List<Value>, List<Size>> = Map(),
}
  claim every keys: List<Value> {
    (@by_keys.get(keys) else []) == scan(@all, @key_columns, keys)
  }

// Whether this row's key equals `wanted`, as `Operation.equal` is proved to mean it.
pub spec fn has_key(row: [Cell], column: Size, wanted: Value) -> Bool {
  row.get(column) is some(:value(key)) and key is not :missing and key == wanted
}

pub spec fn has_keys(row: [Cell], key_columns: [Size], wanted: [Value]) -> Bool {
  0 < key_columns.size == wanted.size
    and every index, column in key_columns { has_key(row, column, wanted[index]) }
}

// Finds rows without an index.
pub spec fn scan(rows: [List<Cell>], key_columns: [Size], wanted: [Value]) -> [Int] {
  last = rows.last() else return []
  scan(rows[..rows.size - 1], key_columns, wanted)
    + if has_keys(last, key_columns, wanted) { [rows.size - 1] } else { [] }
}

// Returns the positions of the rows whose keys equal `wanted`.
pub fn Rows.look_up(self, wanted: List<Value>) -> List<Size> {
  // The index finds the same rows as testing each one would, in the same order.
  claim result == scan(@all, @key_columns, wanted)

  copy (@by_keys.get(wanted) else return [])
}

spec fn lacks_a_key(row: [Cell], key_columns: [Size]) -> Bool {
  any column in key_columns { row.get(column) is some(:value(:missing)) }
}

// A missing key equals nothing, so no lookup could find its row.
fn Rows.add(edit self, row: [Cell]) {
  claim @key_columns == old @key_columns
  claim if lacks_a_key(row, @key_columns) {
    identical(@all, old @all)
  } else {
    identical(@all, old @all + [row])
  }

  if not @key_columns.is_empty() {
    keys = keys_in(row, @key_columns) else return
    @by_keys.get_or_insert(keys, []).push(@all.size)
  }

  @all.push(row)
}

// Returns none if any is missing.
fn keys_in(row: [Cell], key_columns: [Size]) -> List<Value>? {
  var keys = List<Value>()
  keys.reserve(key_columns.size)
  for column in key_columns {
    :value(key) = row[column] else panic("a key is a field")
    if key is :missing { return none }
    keys.push(key)
  }

  keys
}

pub type Holding {
  pub readonly cells: List<Cell>,
  pub readonly lists: List<Size>,    // the list that each area belongs to
  pub readonly is_open: List<Bool>,  // whether each list is in the middle of an item
}
  claim @cells.size == @lists.size
  claim every list in @lists { list < @is_open.size }

  // Between items, a list's areas hold nothing.
  claim every area, cell in @cells { @is_open[@lists[area]] or cell is :value(:missing) }

pub fn Holding.new(lists: [Size], list_count: Size) -> Holding {
  require lists.all(list => list < list_count)
  claim result.lists == lists

  Holding {
    cells: List.filled(lists.size, Cell.value(:missing)),
    lists,
    is_open: List.filled(list_count, false),
  }
}

pub fn Holding.open_item(edit self, list: Size) {
  require list < @is_open.size and not @is_open[list]

  // An item starts with nothing left over from the one before it.
  claim every area, cell in @cells {
    if @lists[area] == list { cell is :value(:missing) }
  }

  claim identical(@cells, old @cells) and @lists == old @lists

  @is_open[list] = true
}

pub fn Holding.close_item(edit self, list: Size) {
  require list < @is_open.size
  claim not @is_open[list] and @lists == old @lists

  // What's held for the items around it stays.
  claim every area, cell in @cells {
    if @lists[area] != list { identical(cell, (old @cells)[area]) }
  }

  for area in 0..@cells.size {
    if @lists[area] == list { @cells[area] = :value(:missing) }
  }

  @is_open[list] = false
}

pub fn Holding.is_in_use(self, area: Size) -> Bool { area < @lists.size and @is_open[@lists[area]] }

spec fn differ_only_at(area: Size, before: Holding, after: Holding) -> Bool {
  after.lists == before.lists
    and after.is_open == before.is_open
    and every other, cell in after.cells { other == area or identical(cell, before.cells[other]) }
}

pub fn Holding.set(edit self, area: Size, take value: Value) {
  require @is_in_use(area)
  claim @cells[area] is :value(held) and held == old value
  claim differ_only_at(area, old self, self)

  @cells[area] = :value(value)
}

pub fn Holding.add(edit self, area: Size, summary: Summary, take entry: Value) {
  require @is_in_use(area)
  claim if (old @cells)[area] is :value(before)
      and totals.added(summary, before, entry) is some(after) {
    @cells[area] is :value(held) and held == after
  }

  claim differ_only_at(area, old self, self)

  :value(total) = edit @cells[area] else panic("an area for a total never holds rows")
  summary.add(edit total, entry)
}

spec fn rows_in(cell: Cell) -> [List<Cell>] {
  if cell is :rows(rows) { rows.all } else { [] }
}

pub fn Holding.keep(edit self, area: Size, row: [Cell], key_columns: [Size] = []) {
  require @is_in_use(area)

  // The row goes after those that the area has, unless one of its keys is missing.
  claim @cells[area] is :rows(rows)
    and (lacks_a_key(row, rows.key_columns)
      or identical(rows.all, rows_in((old @cells)[area]) + [row]))
  claim differ_only_at(area, old self, self)

  if @cells[area] is :value(_) { @cells[area] = :rows(Frozen.of(Rows { key_columns })) }
  if edit @cells[area] is :rows(frozen) { frozen.edit_value(rows => rows.add(row)) }
}
