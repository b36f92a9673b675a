// Finds the columns that would be keys but for their missing values. Counting a column's rows is
// enough for that, so they're worked out from the table each time, and a profile saves none.
import ./offenders
import ./tables { Column, Table, missing }

// At least two rows have a value, no two of those values are equal, and at least two rows have
// none.
pub spec fn is_optional_key(column: Column) -> Bool {
  opaque
  rows = range_list(0, column.codes.size)
  rows.count(row => column.text_at(row) is not none) >= 2
    and repeats_no_value(column)
    and rows.count(row => column.text_at(row) is none) >= 2
}

pub spec fn is_any_among(table: Table, columns: [Int]) -> Bool {
  any at in columns {
    table.columns.get(at) is some(column) and is_optional_key(column)
  }
}

spec fn repeats_no_value(column: Column) -> Bool {
  every b in 0..column.codes.size {
    every a in 0..b {
      column.text_at(a) is none or column.text_at(a) != column.text_at(b)
    }
  }
}

// Their positions, in order.
pub fn of_table(table: Table) -> List<Int> {
  claim result == range_list(0, table.columns.size).filter(at => is_optional_key(table.columns[at]))
  claim every at, column in table.columns { result.has(at) == is_optional_key(column) }

  // Whoever declares one of them unique will have no row refused.
  claim every at in result { offenders.repeats_where_present(table, [at]).is_empty() } by {
    no_row_breaks(table, at)
  }

  var found = List<Int>()
  for at, column in table.columns {
    if qualifies(column) { found.push(at) }
  }

  found
}

// A column keeps each different value once, so none is repeated just if there's one for each row
// that has a value.
fn qualifies(column: Column) -> Bool {
  claim result == is_optional_key(column)

  proof counting_finds_repeats(column)
  missing_count = column.missing_count()
  present_count = column.codes.size - missing_count
  missing_count >= 2 and present_count >= 2 and column.values.size == present_count
}

proof fn counting_finds_repeats(column: Column) {
  claim repeats_no_value(column) == (column.values.size == column.present_count())

  present = range_list(0, column.codes.size).filter(row => column.code_at(row) != missing)
  prove present.size == column.present_count()
  codes = range_list(1, column.values.size + 1)
  pigeonhole(codes, code => first_row(column, code), present)
  if repeats_no_value(column) {
    pigeonhole_in_range(present, row => column.code_at(row), 1, column.values.size + 1)
  }
}

spec fn first_row(column: Column, code: Int) -> Int {
  column.codes.find_where(each => each == code) else -1
}

pub proof fn no_row_breaks(table: Table, at: Int) {
  require 0 <= at < table.columns.size, is_optional_key(table.columns[at])
  claim offenders.repeats_where_present(table, [at]).is_empty()
}
