import ./model
import ./samples { RowCount, random_table, table_of }

test "a row has to match one row of the target in all its columns" {
  table = table_of(["a b", "1 x", "1 y", "- z", "2 y", "3 -", "3 z"])
  target = table_of(["a b", "1 x", "1 x", "2 y", "3 -"])
  expect find_unmatched_rows(table, [0, 1], target.columns) == [1, 5]
  expect find_unmatched_rows(table, [1, 0], target.columns) == [0, 1, 3, 5]
  expect find_unmatched_rows(table, [0, 1], table_of(["a b"]).columns) == [0, 1, 3, 5]
}

test "the unmatched rows are those that comparing cells finds" (
  seed: u32,
  sizes: (RowCount, RowCount),
) {
  (table, to) = (random_table(seed, sizes.0), random_table(Int(seed) + each(0, 1), sizes.1))
  pairs: List<(List<Int>, List<Int>)> = [([0], [1]), ([1, 2], [2, 1]), ([4, 0, 3], [4, 0, 3])]
  for (columns, targets) in pairs {
    expect find_unmatched_rows(table, columns, targets.map(at => to.columns[at]))
      == model.unmatched_rows(table, columns, to, targets)
  }
}
