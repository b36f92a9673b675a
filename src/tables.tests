import ./samples { UncheckedColumn }

test "a column gives back its cells, and lists each value once, in order" (cells: List<Text?>) {
  var builder = ColumnBuilder("a")
  for cell in cells { builder.add(cell) }
  column = builder.finish()

  expect column.codes.size == cells.size
  for row, cell in cells { expect column.cell(row) == cell }
  expect column.values == Set.of(cells.filter_map(cell => cell)).keys().sorted()
  expect column.missing_count() == cells.count(cell => cell is none)
}

fn decodes_as_column(values: List<Text>, codes: List<u32>) -> Bool {
  bytes.try_decode<Column>(bytes.encode(UncheckedColumn { values, codes })) is not none
}

test decodes_as_column {
  ["a", "b"], [2, 0, 1] => true
  [], [0]               => true
  ["b", "a"], [1, 2]    => false
  ["a", "a"], [1, 2]    => false
  ["a", "b"], [1, 1]    => false
  ["a", "b"], [1, 2, 3] => false
}
