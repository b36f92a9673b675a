test "a column gives back its cells, and lists each value once, in order" (cells: List<Text?>) {
  var builder = ColumnBuilder("a")
  for cell in cells { builder.add(cell) }
  column = builder.finish()

  expect column.codes.size == cells.size
  for row, cell in cells { expect column.cell(row) == cell }
  expect column.values == Set.of(cells.filter_map(cell => cell)).keys().sorted()
  expect column.missing_count() == cells.count(cell => cell is none)
}
