// Prints the saved findings. It never searches, so it can run beside a profile, or after a kill.
import ./column_matching { Finder }
import ./database { Database, TableName }
import ./display
import ./outline { Entry, Section }
import ./progress { Fingerprints, Progress }
import ./report_lines
import ./table_file { Versions }
import ./tables { Table }

table title(section: Section) -> Str {
  :keys         => "Keys"
  :dependencies => "Dependent columns"
  :references   => "Likely references"
  :near_misses  => "Near misses"
  :chance       => "Values that fit another column, perhaps by chance"
}

// Lists up to `rows_to_list` offending rows for each near miss. Returns whether every table's
// profile is finished.
pub fn print(folder: Path, rows_to_list: Size) -> Bool {
  claim if succeeds and result {
    last Database.fingerprints returned listed and every name, _ in listed {
      any print_table(_, printed, given, _, _) returned true { printed == name and given == listed }
    }
  }

  claim if succeeds {
    result == every print_table returned is_done { is_done }
  }

  db = database.open_to_read(folder)
  tables = db.fingerprints()
  var is_finished = true, finder = Finder()
  for index, name in tables.keys() {
    invariant is_finished == every print_table returned is_done { is_done }
    invariant if is_finished {
      every passed in tables.keys()[..index] {
        any print_table(_, printed, given, _, _) returned true {
          printed == passed and given == tables
        }
      }
    }

    invariant every versions: Versions {
      if table_file.reads_agree(versions) { finder.is_right(versions) }
    }

    if index > 0 { Console.print("") }
    if not print_table(db, TableName(name), tables, rows_to_list, edit finder) {
      is_finished = false
    }
  }

  is_finished
}

// Returns whether the table's profile is finished.
fn print_table(
  db: Database,
  name: TableName,
  tables: Fingerprints,
  rows_to_list: Size,
  edit finder: Finder,
) -> Bool {
  claim if succeeds {
    last table_file.TableFile.read_table returned stored
      and last Database.load_findings(_, name, tables) returned saved
      and result == (saved is :current(found) and found.is_finished(stored, tables))
  }

  claim every versions: Versions {
    if succeeds { finder.stays_right(old finder, versions) }
  }

  table = db.open_unchanged(name, tables).read_table()
  Console.print("Table {display.text(name)}: {table.row_count.with_noun("row")}")

  reason: Text = match db.load_findings(name, tables) {
    :nothing => "the table hasn't been profiled"
    :misplaced => "the saved findings are for another table"
    :outdated => "the table has changed since it was profiled"
    :damaged => "the saved findings are damaged"
    :current(progress) => {
      print_findings(db, tables, table, progress, rows_to_list, edit finder)
      remaining = progress.remaining_search(table, tables) else return true
      "there may be more {remaining.name}"
    }
  }

  Console.print("  Unfinished: {reason}. Run `keyscan profile`.")
  false
}

fn print_findings(
  db: Database,
  tables: Fingerprints,
  table: Table,
  progress: Progress,
  rows_to_list: Size,
  edit finder: Finder,
) {
  max_columns = progress.settings.max_columns
  percent = progress.settings.tolerance.text().without_trailing_zeros()
  Console.print("  Combinations of up to {max_columns.with_noun("column")}, tolerance {percent}%")

  outline.for_each_section(
    db,
    tables,
    table,
    progress,
    rows_to_list,
    edit finder,
    (section, entries) => print_section(section, entries, table, rows_to_list),
  )
}

fn print_section(section: Section, entries: [Entry], table: Table, rows_to_list: Size) {
  // Each entry is worded, and nothing else is.
  claim every entry in entries {
    any report_lines.of_entry(_, worded, _) returned _ { worded == entry }
  }

  claim before report_lines.of_entry(of, entry, _) { of == table and entries.has(entry) }

  if entries.is_empty() { return }
  Console.print("  {title(section)}")
  for entry in entries {
    for line in report_lines.of_entry(table, entry, rows_to_list) { Console.print("    {line}") }
  }
}
