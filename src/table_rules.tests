import ./model
import ./samples { RowCount, random_table, table_of }

test "only a rule that holds and has no spare column is confirmed" {
  table =
    table_of(["order line zip city", "1 1 75 Paris", "1 2 75 Paris", "2 1 - Lyon", "2 2 - Lyon"])
  expect confirm(table, [0, 1], [none])
  expect confirm(table, [2], [some(3)])
  expect not confirm(table, [0], [none])
  expect not confirm(table, [0, 1, 2], [none])
  expect not confirm(table, [1], [some(3)])
  expect not confirm(table, [1, 2], [some(3)])

  // Of several rules, each has to pass.
  expect confirm(table, [2], [some(0), some(3)])
  expect not confirm(table, [2], [some(0), some(1), some(3)])
  expect not confirm(table, [0, 1], [none, some(3)])
}

test "checking every row agrees with comparing the cells" (seed: Int, row_count: RowCount) {
  table = random_table(seed, row_count)
  for left in model.subsets([0, 1, 2]) {
    rights = [none, some(3), some(4)]
    expect check_every_row(table, left, rights)
      == rights.filter(right => model.offender_count(table, left, right) == 0)
  }
}
