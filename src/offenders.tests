import ./model
import ./samples { RowCount, random_table, table_of }

fn without(table: Table, removed: Set<Int>) -> Table {
  kept = List.filled_by(table.row_count, row => row).filter(row => not removed.has(row))
  columns = table.columns.map(column => {
    var builder = tables.ColumnBuilder(column.name)
    for row in kept { builder.add(column.cell(row)) }
    builder.finish()
  })

  Table { row_count: kept.size, columns }
}

test "a dependency keeps the rows with the commonest value, or the earliest on a tie" {
  table = table_of(["zip city", "1 Pari", "2 Nice", "1 Paris", "2 Lyon", "1 Paris"])
  expect of_rule(table, Rule { left: [0], right: 1 })
    == [Offender { row: 0, kept: 2 }, Offender { row: 3, kept: 1 }]
}

test "each offender breaks the rule, and the rule holds without them" (
  seed: Int,
  row_count: RowCount,
) {
  table = random_table(seed, row_count)
  for left in model.subsets([0, 1]) {
    for right in [none, some(4)] {
      offenders = of_rule(table, Rule { left, right })
      rows = Set.of(offenders.map(offender => offender.row))
      expect rows.size == offenders.size and rows.size == model.offender_count(table, left, right)
      expect model.offender_count(without(table, rows), left, right) == 0

      for Offender { row, kept } in offenders {
        expect not rows.has(kept)
          and model.cells(table, left, row) == model.cells(table, left, kept)
        if right is some(column) {
          expect model.cells(table, [column], row) != model.cells(table, [column], kept)
        }
      }
    }
  }
}
