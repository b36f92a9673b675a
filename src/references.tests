import system { FakeDisk }
import ./model { Percent }
import ./samples { RowCount, random_table, table_of }

with Fs, Disk, FileInfo, FileControl = FakeDisk.new()

fn find_all(
  from: Table,
  to: Table,
  is_same_table: Bool,
  percent: Percent,
) -> List<(Int, Int, Int)> {
  tolerance = Tolerance.units(100 * percent)
  table_file.save("to", to)
  targets = read_targets(table_file.open("to"), tolerance)
  sources = from.columns.map(column => Source(column, tolerance))
  find(from, sources, targets, is_same_table)
    .map(found => (found.column, found.target_column, Int(found.offender_count)))
}

test "a reference skips missing values, and may point into its own table" {
  staff = table_of(["id boss desk", "1 - -", "2 1 -", "3 1 -"])
  expect find_all(staff, staff, true, 0) == [(1, 0, 0)]
}

test "a stray value counts once for each row that has it" {
  var rows = List.filled(18, "a"[..])
  orders = table_of(["shop"[..]] + rows + ["z", "z"])
  shops = table_of(["code", "a", "b"])
  expect find_all(orders, shops, false, 10) == [(0, 0, 2)]
  expect find_all(orders, shops, false, 9) == []
}

test "merging finds just the references that looking up each cell finds" (
  seed: u32,
  from_rows: RowCount,
  to_rows: RowCount,
  percent: Percent,
) {
  (from, to) = (random_table(seed, from_rows), random_table(Int(seed) + 1, to_rows))
  expect find_all(from, to, false, percent) == model.references(from, to, false, percent)
  expect find_all(from, from, true, percent) == model.references(from, from, true, percent)
}

test "the strays are the values that the targets lack" (some_values: Set<u8>, others: Set<u8>) {
  values = some_values.keys().map(n => "{n}").sorted()
  targets = List.filled_by(256, n => u8(n)).filter(n => not others.has(n)).map(n => "{n}").sorted()
  expected = values.filter(value => not targets.has(value))
  expect find_stray_values(values, targets, expected.size) is some(strays)
    and strays.map(at => values[at]) == expected
  if expected.size > 0 {
    expect find_stray_values(values, targets, expected.size - 1) is none
  }
}
