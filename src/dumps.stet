// Reads and writes a table as CSV with a header row. As in Postgres's dumps, an empty cell is a
// missing value, and "" is an empty text.
import csv
import ./tables { ColumnBuilder, Table }

pub data InvalidDump { line: Int, problem: Text }

pub type Reader {
  lines: csv.LineReader,
  columns: List<ColumnBuilder> = [],
  row_count: Size = 0,
  is_missing: List<Bool> = [],
}

pub fn Reader.new(separator: csv.Separator) -> Reader {
  options = csv.Options { separator, max_row_bytes: Size.largest() }
  Reader { lines: csv.line_reader_with(options) }
}

// Takes the next line of the dump, with its line ending.
pub fn Reader.add_line(edit self, line: [u8]) {
  result = @lines.add_line(line)

  // The library skips blank lines. In a table of one column, they're rows with a missing value.
  if result is :need_input and not @lines.is_mid_row() and @columns.size == 1 {
    @count_row()
    @columns[0].add(none)
  }

  @accept(result)
}

pub fn Reader.finish(take self) -> Table {
  @accept(@lines.end())
  if @columns.is_empty() {
    fail InvalidDump { line: 1, problem: "there's no header row" }
  }

  var columns = List<tables.Column>()
  for builder in take @columns { columns.push(builder.finish()) }
  Table { row_count: @row_count, columns }
}

fn Reader.accept(edit self, result: csv.LineResult) {
  match result {
    :need_input => {}
    :row => if @columns.is_empty() { @read_header() } else { @read_row() }
    :invalid(kind) => fail InvalidDump { line: @lines.error_line(), problem: "{kind.message()}" }
  }
}

fn Reader.read_header(edit self) {
  require @columns.is_empty()

  // Each column is named exactly as its cell in the header is.
  claim if succeeds { @columns.map(column => column.name) == @lines.row }

  var names = Set<Text>()
  for name in @lines.row {
    if name.is_empty() { fail @invalid("a column has no name") }
    if names.has(name) { fail @invalid("two columns are named {name}") }
    names.add(name)
    @columns.push(ColumnBuilder(name))
  }
}

fn Reader.read_row(edit self) {
  if @lines.row.size != @columns.size {
    fail @invalid("expected {@columns.size.with_noun("cell")}, but found {@lines.row.size}")
  }

  @count_row()
  @lines.find_nulls(edit @is_missing)
  for at, cell in @lines.row {
    @columns[at].add(if @is_missing[at] { none } else { cell[..] })
  }
}

fn Reader.count_row(edit self) {
  if @row_count == tables.max_rows { fail @invalid("the table has too many rows") }
  @row_count += 1
}

fn Reader.invalid(self, problem: Str) -> InvalidDump { InvalidDump { line: @lines.line, problem } }

// Passes each line of the table's dump to `add`.
pub fn write<E>(table: Table, add: fn([u8]) fails E) {
  add(line_of(table.columns.map(column => some(column.name[..]))))
  for row in 0..table.row_count { add(line_of(table.columns.map(column => column.cell(row)))) }
}

fn line_of(cells: [Str?]) -> Text {
  texts = cells.map(cell => Text(cell else ""))
  var line = ""
  csv.add_row_with_nulls(edit line, texts, cells.map(cell => cell is none), ',')
  line
}
