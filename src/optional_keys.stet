// Finds the columns that would be keys but for their missing values. Counting a column's rows is
// enough for that, so they're worked out from the table each time, and a profile saves none.
import ./tables { Column, Table }

// Their positions, in order.
pub fn of_table(table: Table) -> List<Int> {
  var found = List<Int>()
  for at, column in table.columns {
    if qualifies(column) { found.push(at) }
  }

  found
}

// A column keeps each different value once, so none is repeated just if there's one for each row
// that has a value.
fn qualifies(column: Column) -> Bool {
  missing_count = column.missing_count()
  present_count = column.codes.size - missing_count
  missing_count >= 2 and present_count >= 2 and column.values.size == present_count
}
