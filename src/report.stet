// Prints the saved findings. It never searches, so it can run beside a profile, or after a kill.
import ./column_matching { Finder }
import ./database { Database, TableName }
import ./display
import ./mending
import ./optional_keys
import ./progress { Fingerprints, Progress, Settings }
import ./report_references
import ./report_rules
import ./search
import ./shown_references
import ./table_file { Versions }
import ./table_rules { Rule }
import ./tables { Table }

pub table Section | title: Str {
  keys            | "Keys"
  dependencies    | "Dependent columns"
  references      | "Likely references"
  near_misses     | "Near misses"
  chance          | "Values that fit another column, perhaps by chance"
}

// Each line states a rule that holds for every two rows and has no spare column, or else, among
// keys, an optional key. No other key contains one of those.
pub spec fn all_hold(lines: [Text], table: Table, are_keys: Bool) -> Bool {
  opaque
  every line in lines {
    (are_keys and report_rules.states_optional_key(line, table)) or any rule: Rule {
      report_rules.states(line, table, rule)
        and (rule.right is none) == are_keys
        and table_rules.is_minimal_rule(table, rule)
        and not (are_keys and optional_keys.is_any_among(table, rule.left))
    }
  }
}

// There's a line for each rule that holds, if a search with no shortcuts would record it, unless
// it's a key that contains an optional one.
pub spec fn omit_none(lines: [Text], table: Table, settings: Settings, are_keys: Bool) -> Bool {
  opaque
  every rule: Rule {
    if search.is_wanted(table, settings.tolerance, rule.left, rule.right)
        and table_rules.holds(table, rule.left, rule.right)
        and rule.left.size <= settings.max_columns
        and (rule.right is none) == are_keys
        and not (are_keys and optional_keys.is_any_among(table, rule.left)) {
      any line in lines { report_rules.states(line, table, rule) }
    }
  }
}

// Lists up to `rows_to_list` offending rows for each near miss. Returns whether every table's
// profile is finished.
pub fn print(folder: Path, rows_to_list: Size) -> Bool {
  claim if succeeds and result {
    last Database.fingerprints returned listed and every name, _ in listed {
      any print_table(_, printed, given, _, _) returned true { printed == name and given == listed }
    }
  }

  claim if succeeds {
    result == every print_table returned is_done { is_done }
  }

  db = database.open_to_read(folder)
  tables = db.fingerprints()
  var is_finished = true, finder = Finder()
  for index, name in tables.keys() {
    invariant is_finished == every print_table returned is_done { is_done }
    invariant if is_finished {
      every passed in tables.keys()[..index] {
        any print_table(_, printed, given, _, _) returned true {
          printed == passed and given == tables
        }
      }
    }

    invariant every versions: Versions {
      if table_file.reads_agree(versions) { finder.is_right(versions) }
    }

    if index > 0 { Console.print("") }
    if not print_table(db, TableName(name), tables, rows_to_list, edit finder) {
      is_finished = false
    }
  }

  is_finished
}

// Returns whether the table's profile is finished.
fn print_table(
  db: Database,
  name: TableName,
  tables: Fingerprints,
  rows_to_list: Size,
  edit finder: Finder,
) -> Bool {
  claim if succeeds {
    last table_file.TableFile.read_table returned stored
      and last Database.load_findings(_, name, tables) returned saved
      and result == (saved is :current(found) and found.is_finished(stored, tables))
  }

  claim every versions: Versions {
    if succeeds { finder.stays_right(old finder, versions) }
  }

  table = db.open_unchanged(name, tables).read_table()
  Console.print("Table {display.text(name)}: {table.row_count.with_noun("row")}")

  reason: Text = match db.load_findings(name, tables) {
    :nothing => "the table hasn't been profiled"
    :misplaced => "the saved findings are for another table"
    :outdated => "the table has changed since it was profiled"
    :damaged => "the saved findings are damaged"
    :current(progress) => {
      print_findings(db, tables, table, progress, rows_to_list, edit finder)
      remaining = progress.remaining_search(table, tables) else return true
      "there may be more {remaining.name}"
    }
  }

  Console.print("  Unfinished: {reason}. Run `keyscan profile`.")
  false
}

fn print_findings(
  db: Database,
  tables: Fingerprints,
  table: Table,
  progress: Progress,
  rows_to_list: Size,
  edit finder: Finder,
) {
  max_columns = progress.settings.max_columns
  percent = progress.settings.tolerance.text().without_trailing_zeros()
  Console.print("  Combinations of up to {max_columns.with_noun("column")}, tolerance {percent}%")

  findings = progress.findings_to_show(table)
  keys = report_rules.holding(table, findings, are_keys: true)
  dependencies = report_rules.holding(table, findings, are_keys: false)
  proof if progress.search.is_right(table, progress.settings.tolerance) {
    search.right_findings_hold(progress.search, table, progress.settings.tolerance)
    lines_are_right(keys, table, progress, findings, true)
    lines_are_right(dependencies, table, progress, findings, false)
  }

  print_section(:keys, keys)
  print_section(:dependencies, dependencies)

  shown = shown_references.of_table(db, tables, table, progress, rows_to_list, edit finder)
  references = report_references.lines(table, shown, rows_to_list)
  print_section(:references, references.likely)
  print_section(
    :near_misses,
    references.nearly_likely + report_rules.near_misses(table, findings, rows_to_list),
  )
  print_section(:chance, references.possible(table) + references.nearly_possible)
}

fn print_section(section: Section, lines: [Text]) {
  if lines.is_empty() { return }
  Console.print("  {section.title}")
  for line in lines { Console.print("    {line}") }
}

proof fn lines_are_right(
  lines: [Text],
  table: Table,
  progress: Progress,
  findings: [search.Finding],
  are_keys: Bool,
) {
  spec settings = progress.settings

  require progress.search.is_right(table, settings.tolerance), progress.shows(findings, table)
  require report_rules.state_holding(lines, table, findings, are_keys)

  claim all_hold(lines, table, are_keys)
  claim if progress.is_search_finished(table.columns.size) {
    omit_none(lines, table, settings, are_keys)
  }

  search.right_findings_hold(progress.search, table, settings.tolerance)
  prove every rule: Rule {
    if progress.is_search_finished(table.columns.size)
        and search.is_wanted(table, settings.tolerance, rule.left, rule.right)
        and table_rules.holds(table, rule.left, rule.right)
        and rule.left.size <= settings.max_columns
        and not (rule.right is none and optional_keys.is_any_among(table, rule.left)) {
      any finding in findings { finding.rule == rule and finding.offender_count == 0 }
    }
  } by {
    pigeonhole_in_range(rule.left, column => column, 0, table.columns.size)
    mending.none_if_it_holds(table, rule.left, rule.right)
  }
}
