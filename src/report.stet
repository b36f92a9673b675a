// Prints the saved findings. It never searches, so it can run beside a profile, or after a kill.
import ./database { Database, TableName }
import ./display
import ./progress { Fingerprints, Progress }
import ./report_references
import ./report_rules
import ./tables { Table }

// Lists up to `max_rows` offending rows for each near miss. Returns whether every table's profile
// is finished.
pub fn print(folder: Path, max_rows: Size) -> Bool {
  db = database.open_to_read(folder)
  tables = db.fingerprints()
  var is_finished = true
  for index, name in tables.keys().map(name => TableName(name)) {
    table = db.open_unchanged(name, tables).read_table()
    if index > 0 { Console.print("") }
    Console.print("Table {display.text(name)}: {table.row_count.with_noun("row")}")

    gap: Str? = match db.load_findings(name, tables) {
      :nothing => "the table hasn't been profiled"
      :outdated => "the table has changed since it was profiled"
      :damaged => "the saved findings are damaged"
      :current(progress) => {
        print_findings(db, tables, table, progress, max_rows)
        remaining_work(table, progress, tables)
      }
    }

    if gap is some(reason) {
      Console.print("  Unfinished: {reason}. Run `keyscan profile`.")
      is_finished = false
    }
  }

  is_finished
}

fn remaining_work(table: Table, progress: Progress, tables: Fingerprints) -> Literal? {
  if not progress.is_search_finished(table.columns.size) { return "there may be more rules" }
  if not progress.unsearched_tables(tables).is_empty() { return "there may be more references" }
  none
}

fn print_findings(
  db: Database,
  tables: Fingerprints,
  table: Table,
  progress: Progress,
  max_rows: Size,
) {
  max_columns = progress.settings.max_columns
  percent = progress.settings.tolerance.text().without_trailing_zeros()
  Console.print("  Combinations of up to {max_columns.with_noun("column")}, tolerance {percent}%")

  // An earlier profile may have gone further than the last one was asked to.
  findings = progress.search.findings.filter(finding => finding.rule.left.size <= max_columns)
  print_section("Keys", report_rules.keys(table, findings))
  print_section("Dependent columns", report_rules.dependencies(table, findings))

  references = report_references.lines(db, tables, table, progress, max_rows)
  print_section("Likely references", references.likely)
  print_section(
    "Near misses",
    references.nearly_likely + report_rules.near_misses(table, findings, max_rows),
  )
  print_section(
    "Values that fit another column, perhaps by chance",
    references.possible + references.nearly_possible,
  )
}

fn print_section(title: Str, lines: [Text]) {
  if lines.is_empty() { return }
  Console.print("  {title}")
  for line in lines { Console.print("    {line}") }
}
