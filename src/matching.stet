// Matches rows with those of a target table, in several pairs of columns at once.
import ./references
import ./tables { Column, Table }

// A row has the same label as a row of the target just if they match in the columns so far.
data Labels { of_rows: List<u32?>, of_targets: List<u32> }

// The rows that have a value in each of `columns`, and that no one row of `targets` matches in them
// all, in order.
pub fn unmatched_rows(table: Table, columns: [Int], targets: [Column]) -> List<Int> {
  require columns.size == targets.size, not targets.is_empty()

  var labels = Labels {
    of_rows: List.filled(table.row_count, some(u32(0))),
    of_targets: List.filled(targets[0].codes.size, u32(0)),
  }

  for at, target in targets { labels = labels.split(table.columns[columns[at]], target) }

  var rows = List<Int>()
  for row in 0..table.row_count {
    if labels.of_rows[row] is none and table.has_values(columns, row) { rows.push(row) }
  }

  rows
}

// Adds a pair of columns. The new label is the first row of the target that has the old label and
// the value.
fn Labels.split(self, column: Column, target: Column) -> Labels {
  var first_rows = Map<(u32, u32), u32>(), of_targets = List<u32>()
  for row, label in @of_targets {
    of_targets.push(first_rows.get_or_insert((label, target.codes[row]), u32(row)))
  }

  translated = translate(column, target)
  of_rows = List.filled_by(@of_rows.size, row => {
    first_rows.get((try @of_rows[row], try translated[column.codes[row]]))
  })

  Labels { of_rows, of_targets }
}

// For each of the column's codes, the target's code for the same value.
fn translate(column: Column, target: Column) -> List<u32?> {
  var codes: List<u32?> = [none], next = 0
  for value in column.values {
    next += references.count_below(target.values[next..], value)
    codes.push(if target.values.get(next) == value { u32(next + 1) } else { none })
  }

  codes
}
