import ./model
import ./samples { RowCount, random_table, table_of }

test "only a rule that holds and has no spare column is confirmed" {
  table =
    table_of(["order line zip city", "1 1 75 Paris", "1 2 75 Paris", "2 1 - Lyon", "2 2 - Lyon"])
  expect confirm(table, Rule { left: [0, 1], right: none })
  expect confirm(table, Rule { left: [2], right: 3 })
  expect not confirm(table, Rule { left: [0], right: none })
  expect not confirm(table, Rule { left: [0, 1, 2], right: none })
  expect not confirm(table, Rule { left: [1], right: 3 })
  expect not confirm(table, Rule { left: [1, 2], right: 3 })
}

test "checking every row agrees with comparing the cells" (seed: Int, row_count: RowCount) {
  table = random_table(seed, row_count)
  for left in model.subsets([0, 1, 2]) {
    for right in [none, some(3), some(4)] {
      expect check_every_row(table, left, right) == (model.offender_count(table, left, right) == 0)
    }
  }
}
