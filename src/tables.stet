// A table in memory. Each column keeps its different values once, in order, and a small number for
// each row. Scans compare those numbers, and references merge the value lists.
import bytes { Bytes }

// The code of a cell that has no value, which is SQL's NULL.
pub const missing: u32 = 0

// Row indexes and codes are 32 bits wide.
pub const max_rows = 0xffff_fffe

// `codes` has an entry for each row, which is `missing`, or else a position in `values` plus one.
pub type Column {
  pub readonly name: Text,
  pub readonly values: List<Text>,
  pub readonly codes: List<u32>,
}
  claim every at in 1..@values.size { @values[at - 1] < @values[at] }
  claim every code in @codes { code <= @values.size }
  claim uses_every_value(@codes, @values)

pub Column is Bytes { is_saved = true }

pub data Table { row_count: Size, columns: List<Column> }
  where row_count <= max_rows, every column in columns { column.codes.size == row_count }

// Every column that's read from a file is put to this test, so it takes just one pass.
fn uses_every_value(codes: [u32], values: [Text]) -> Bool {
  claim result == every at in 0..values.size {
    any code in codes { code == at + 1 }
  }

  var is_used = List.filled(values.size, false)
  for row, code in codes {
    invariant every at in 0..values.size {
      is_used[at] == any seen in codes[..row] { seen == at + 1 }
    }

    if 1 <= code <= values.size { is_used[code - 1] = true }
  }

  not is_used.has(false)
}

// What a row has in this column.
pub spec fn Column.text_at(self, row: Int) -> Text? { @values.get(try @codes.get(row) - 1) }

pub spec fn Column.code_at(self, row: Int) -> Int {
  if 0 <= row < @codes.size { @codes[row] } else { -1 }
}

pub spec fn Column.has_cell(self, value: Text) -> Bool {
  any row in 0..@codes.size { @text_at(row) == value }
}

pub spec fn Column.present_count(self) -> Int { @codes.count(code => code != missing) }

// They're in order, and all different.
pub spec fn is_ascending(values: [Text]) -> Bool {
  every b in 0..values.size {
    every a in 0..b { values[a] < values[b] }
  }
}

pub proof fn values_ascend(column: Column) { claim is_ascending(column.values) }

// Comparing two rows' codes is the same as comparing their cells.
pub proof fn codes_stand_for_cells(column: Column) {
  claim every a in 0..column.codes.size {
    every b in 0..column.codes.size {
      (column.codes[a] == column.codes[b]) == (column.text_at(a) == column.text_at(b))
    }
  }
}

// The list of values has just what the rows have.
pub proof fn values_are_the_cells(column: Column) {
  claim every value: Text { column.values.has(value) == column.has_cell(value) }
}

pub fn Column.value_of(self, code: u32) -> Str? {
  if code == missing { none } else { @values[code - 1][..] }
}

pub fn Column.cell(self, row: Int) -> Str? {
  claim result == @text_at(row)

  @value_of(@codes[row])
}

// Every code is below this.
pub fn Column.code_count(self) -> Size { @values.size + 1 }

pub fn Column.missing_count(self) -> Size { @codes.count(code => code == missing) }

pub spec fn Table.index_of(self, name: Str) -> Int {
  @columns.find_where(column => column.name == name) else -1
}

pub fn Table.position(self, name: Str) -> Int {
  claim result == @index_of(name)

  @columns.find_where(column => column.name == name) else panic("the table has no such column")
}

pub spec fn Table.text_at(self, column: Int, row: Int) -> Text? {
  (try @columns.get(column)).text_at(row)
}

pub spec fn Table.is_present(self, columns: [Int], row: Int) -> Bool {
  every column in columns { @text_at(column, row) is not none }
}

pub fn Table.has_values(self, columns: [Int], row: Int) -> Bool {
  claim result == @is_present(columns, row)

  columns.all(column => @columns[column].codes[row] != missing)
}

// Collects a column's cells. Until `finish`, values are numbered in the order that they arrive.
pub type ColumnBuilder { pub readonly name: Text, code_by_value: Map<Text, u32>, codes: List<u32> }
  claim every at, entry in @code_by_value.entry_list() {
    entry.value == at + 1 and @codes.has(entry.value)
  }
  claim every code in @codes { code <= @code_by_value.size }

// The cells that have been added.
pub spec fn ColumnBuilder.cells(self) -> [Text?] {
  @codes.map(code => @code_by_value.entry_list().get(code - 1)?.key)
}

pub fn ColumnBuilder.new(name: Str) -> ColumnBuilder {
  claim result.name == name and result.cells().is_empty()

  ColumnBuilder { name, code_by_value: Map(), codes: [] }
}

pub fn ColumnBuilder.add(edit self, cell: Str?) {
  claim @name == old @name
  claim @cells().size == old @cells().size + 1
  claim every row, text in @cells() {
    if row < old @cells().size { text == (old @cells())[row] } else { text == cell }
  }

  value = cell else {
    @codes.push(missing)
    return
  }

  unused_code = u32(@code_by_value.size + 1)
  @codes.push(@code_by_value.get_or_insert(value, unused_code))
}

pub fn ColumnBuilder.finish(take self) -> Column {
  claim result.name == old @name

  // Sorting and renumbering the values changes no cell.
  claim result.codes.size == old @cells().size
  claim every row, text in old @cells() { result.text_at(row) == text }

  ColumnBuilder { name, code_by_value, codes: arrival_codes } = take self
  var entries = code_by_value.entry_list(), codes = arrival_codes
  entries.sort_by(entry => entry.key[..])

  var values = List<Text>(), sorted_code = List.filled(entries.size + 1, missing)
  spec sorted = entries
  spec old_codes = codes

  for entry in take entries {
    invariant sorted_code[missing] == missing
    invariant every at, value in values {
      value == sorted[at].key and sorted_code[sorted[at].value] == at + 1
    }

    sorted_code[entry.value] = u32(values.size + 1)
    values.push(take entry.key)
  }

  for edit code in codes { code = sorted_code[code] }

  prove every row, code in old_codes { codes[row] == sorted_code[code] }
  prove every at in 0..values.size {
    any code in codes { code == at + 1 }
  }

  Column { name, values, codes }
}
