import ./model
import ./samples { RowCount, random_table }

fn groups_of(table: Table, columns: [Int], edit scratch: Scratch) -> Groups {
  Groups.of_all(table.row_count).split_by_all(table, columns, edit scratch)
}

test "groups count the rows that break a rule" (seed: Int, row_count: RowCount) {
  table = random_table(seed, row_count)
  var scratch = Scratch(table)
  for left in model.subsets([0, 1, 2]) {
    groups = groups_of(table, left, edit scratch)
    expect groups.repeat_count() == model.offender_count(table, left, none)

    count = model.offender_count(table, left, 4)
    if count > 0 {
      expect groups.count_odd_rows(table.columns[4], count - 1, edit scratch) is none
    }

    expect groups.count_odd_rows(table.columns[4], count, edit scratch) == count
  }
}

test "a sample never has more offending rows than the table" (seed: Int, row_count: RowCount) {
  table = random_table(seed, row_count)
  var scratch = Scratch(table)
  groups = groups_of(table, [0], edit scratch)
  (repeats, odd_rows) =
    (model.offender_count(table, [0], none), model.offender_count(table, [0], 4))
  for size in 1..=groups.row_count() {
    sample = groups.sample(size)
    expect sample.repeat_count() <= repeats
    expect sample.count_odd_rows(table.columns[4], odd_rows, edit scratch) is not none
  }
}
