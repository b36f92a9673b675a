// Words how a row breaks a rule, in the same way for a report and a check.
import ./display
import ./offenders { Offender }
import ./table_rules { Rule }
import ./tables { Table }

pub fn of_clash(table: Table, rule: Rule, offender: Offender) -> Text {
  Offender { row, kept } = offender
  problem = if rule.right is some(right) {
    "differs from row {kept + 1}, which has {display.cell(table.columns[right], kept)}"
  } else {
    "repeats row {kept + 1}"
  }

  "row {row + 1} {problem}: {display.row(table, row)}"
}

pub fn of_unmatched(table: Table, columns: [Int], row: Int) -> Text {
  cells = columns.map(column => display.cell(table.columns[column], row))
  "row {row + 1} has no match for {cells.join(", ")}: {display.row(table, row)}"
}
