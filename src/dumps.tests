fn read(dump: [u8]) -> Table {
  var reader = Reader(','), at = 0
  while at < dump.size {
    end = min(at + dump[at..].find_or_end('\n') + 1, dump.size)
    reader.add_line(dump[at..end])
    at = end
  }

  reader.finish()
}

fn written(table: Table) -> List<u8> {
  var dump = List<u8>()
  write(table, line => dump.extend(line))
  dump
}

fn cells(table: Table, column: Int) -> List<Text?> {
  List.filled_by(table.row_count, row => table.columns[column].cell(row).map(cell => Text(cell)))
}

test "a dump's quotes, line breaks and missing values are read" {
  table = read("\u{feff}id,note\r\n1,\"a,\"\"b\"\"\r\n\nc\"\r\n\r\n2,\r\n3,\"\"")
  expect table.columns.map(column => column.name) == ["id", "note"]
  expect cells(table, 1) == [some("a,\"b\"\r\n\nc"), none, some("")]
}

test "a blank line is a row in a table of one column" {
  expect cells(read("\nid\n1\n\n\r\n\"\n\n\"\n"), 0) == [some("1"), none, none, some("\n\n")]
}

test "a dump that can't be a table is refused, with its line" {
  expect read("") fails InvalidDump { line: 1, problem: "there's no header row" }
  expect read("a,\n") fails InvalidDump { line: 1, problem: "a column has no name" }
  expect read("a,a\n") fails InvalidDump { line: 1, problem: "two columns are named a" }
  expect read("a,b\n1,2\n3\n") fails InvalidDump {
    line: 3,
    problem: "expected 2 cells, but found 1",
  }

  expect read("a,b\n1,\"2\n3,4\n") fails InvalidDump { line: 2, .. }
  expect read(['a', '\n', 0xe9, '\n']) fails InvalidDump { line: 2, .. }
}

test "a table reads back from its dump" (rows: List<(Text?, Text?)>, has_two_columns: Bool) {
  var first = ColumnBuilder("a"), second = ColumnBuilder("b, \"c\"")
  for (a, b) in rows {
    first.add(a)
    second.add(b)
  }

  var columns: List<tables.Column> = [first.finish()]
  if has_two_columns { columns.push(second.finish()) }
  table = Table { row_count: rows.size, columns }
  expect read(written(table)) == table
}
