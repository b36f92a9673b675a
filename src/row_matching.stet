// Finds the unmatched rows of a reference in a list, for `check`. That may pair several columns, so
// it matches whole rows. For the many references of one column in a report or a draft,
// column_matching.stet is quicker.
import ./references
import ./tables { Column, Table }

// A row has the same label as a row of the target just if they match in the columns so far.
data Labels { of_rows: List<u32?>, of_targets: List<u32> }

// The rows that have a value in each of `columns`, and that no one row of `targets` matches in them
// all, in order.
pub spec fn unmatched_rows(table: Table, columns: [Int], targets: [Column]) -> [Int] {
  opaque
  range_list(0, table.row_count).filter(row => is_unmatched(table, columns, targets, row))
}

spec fn is_unmatched(table: Table, columns: [Int], targets: [Column], row: Int) -> Bool {
  table.is_present(columns, row)
    and not any other: Int { matches(table, columns, targets, row, other) }
}

spec fn matches(table: Table, columns: [Int], targets: [Column], row: Int, other: Int) -> Bool {
  every at, target in targets {
    columns.get(at) is some(column)
      and table.text_at(column, row) is some(value)
      and target.text_at(other) == value
  }
}

pub fn find_unmatched_rows(table: Table, columns: [Int], targets: [Column]) -> List<Int> {
  require columns.size == targets.size, not targets.is_empty()
  claim result == unmatched_rows(table, columns, targets)

  var labels = Labels {
    of_rows: List.filled(table.row_count, some(u32(0))),
    of_targets: List.filled(targets[0].codes.size, u32(0)),
  }

  for at, target in targets {
    invariant labels.of_rows.size == table.row_count,
      labels.of_targets.size == targets[0].codes.size
    invariant at == 0 or every label in labels.of_rows {
      if label is some(found) { labels.of_targets.has(found) }
    }

    invariant every row, label in labels.of_rows {
      every other, its_label in labels.of_targets {
        (label == its_label) == matches(table, columns, targets[..at], row, other)
      }
    }

    labels = labels.split(table.columns[columns[at]], target)
  }

  var rows = List<Int>()
  for row in 0..table.row_count {
    invariant rows == range_list(0, row).filter(each => is_unmatched(table, columns, targets, each))

    if labels.of_rows[row] is none and table.has_values(columns, row) { rows.push(row) }
  }

  rows
}

// Adds a pair of columns. The new label is the first row of the target that has the old label and
// the value.
fn Labels.split(self, column: Column, target: Column) -> Labels {
  claim result.of_rows.size == @of_rows.size, result.of_targets.size == @of_targets.size
  claim every label in result.of_rows {
    if label is some(found) { result.of_targets.has(found) }
  }

  claim every row, label in result.of_rows {
    every other, its_label in result.of_targets {
      (label == its_label)
        == (@of_rows[row] == @of_targets[other]
          and column.text_at(row) is some(value)
          and target.text_at(other) == value)
    }
  }

  var first_rows = Map<(u32, u32), u32>(), of_targets = List<u32>()
  for row, label in @of_targets {
    invariant of_targets.size == row, row <= target.codes.size
    invariant every done, first in of_targets {
      first_rows.get((@of_targets[done], target.codes[done])) == first
    }

    invariant every pair, first in first_rows {
      first < row and pair == (@of_targets[first], target.codes[first])
    }

    of_targets.push(first_rows.get_or_insert((label, target.codes[row]), u32(row)))
  }

  translated = translate(column, target)
  of_rows = List.filled_by(@of_rows.size, row => {
    first_rows.get((try @of_rows[row], try translated[column.codes[row]]))
  })

  Labels { of_rows, of_targets }
}

spec fn translates(codes: [u32?], column: Column, target: Column) -> Bool {
  every at, translated in codes {
    if translated is some(code) {
      column.values.get(at - 1) is some(value) and target.values.get(code - 1) == value
    } else {
      not (column.values.get(at - 1) is some(value) and target.values.has(value))
    }
  }
}

// For each of the column's codes, the target's code for the same value.
fn translate(column: Column, target: Column) -> List<u32?> {
  claim result.size == column.values.size + 1, translates(result, column, target)

  var codes: List<u32?> = [none], next = 0
  for at, value in column.values {
    invariant at == column.values.size
      or every passed in target.values[..next] { passed < column.values[at] }

    next += references.count_below(target.values[next..], value)
    codes.push(if target.values.get(next) == value { u32(next + 1) } else { none })
  }

  codes
}
