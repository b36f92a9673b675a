// A table in memory. Each column keeps its different values once, in order, and a small number for
// each row. Scans compare those numbers, and references merge the value lists.
import bytes { Bytes }

// The code of a cell that has no value, which is SQL's NULL.
pub const missing: u32 = 0

// Row indexes and codes are 32 bits wide.
pub const max_rows = 0xffff_fffe

// `codes` has an entry for each row, which is `missing`, or else a position in `values` plus one.
pub data Column { name: Text, values: List<Text>, codes: List<u32> }

pub Column is Bytes { is_saved = true }

pub data Table { row_count: Size, columns: List<Column> }
  where row_count <= max_rows, every column in columns { column.codes.size == row_count }

pub fn Column.value_of(self, code: u32) -> Str? {
  if code == missing { none } else { @values[code - 1][..] }
}

pub fn Column.cell(self, row: Int) -> Str? { @value_of(@codes[row]) }

// Every code is below this.
pub fn Column.code_count(self) -> Size { @values.size + 1 }

pub fn Column.missing_count(self) -> Size { @codes.count(code => code == missing) }

// Collects a column's cells. Until `finish`, values are numbered in the order that they arrive.
pub type ColumnBuilder { name: Text, code_by_value: Map<Text, u32>, codes: List<u32> }

pub fn ColumnBuilder.new(name: Str) -> ColumnBuilder {
  ColumnBuilder { name, code_by_value: Map(), codes: [] }
}

pub fn ColumnBuilder.add(edit self, cell: Str?) {
  value = cell else {
    @codes.push(missing)
    return
  }

  unused_code = u32(@code_by_value.size + 1)
  @codes.push(@code_by_value.get_or_insert(value, unused_code))
}

pub fn ColumnBuilder.finish(take self) -> Column {
  ColumnBuilder { name, code_by_value, codes: arrival_codes } = take self
  var entries = code_by_value.entry_list(), codes = arrival_codes
  entries.sort_by(entry => entry.key[..])

  var values = List<Text>(), sorted_code = List.filled(entries.size + 1, missing)
  for entry in take entries {
    sorted_code[entry.value] = u32(values.size + 1)
    values.push(take entry.key)
  }

  for edit code in codes { code = sorted_code[code] }

  Column { name, values, codes }
}
