// Helpers that make tables for the other tests.
import ./tables { ColumnBuilder, Table }

// Each row is its cells with spaces between them, and - is a missing value. The first is the
// header.
pub fn table_of(rows: [Str]) -> Table {
  var builders = rows[0].words().map(name => ColumnBuilder(name))
  for row in rows[1..] {
    for at, cell in row.words().list() {
      builders[at].add(if cell == "-" { none } else { cell })
    }
  }

  var columns = List<tables.Column>()
  for builder in take builders { columns.push(builder.finish()) }
  Table { row_count: rows.size - 1, columns }
}
