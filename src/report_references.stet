// The report's lines about references.
import ./column_matching { Finder }
import ./database { Database, TableName }
import ./display
import ./likelihood { TargetFacts }
import ./offenses
import ./progress { Fingerprints, Progress, is_disk_faithful }
import ./references { Reference }
import ./table_file { TableFile, Versions }
import ./tables { Table }

// The references that may be chance are kept apart, or they would bury the likely ones.
pub type Lines {
  pub readonly likely: List<Text> = [],
  pub readonly nearly_likely: List<Text> = [],
  pub readonly nearly_possible: List<Text> = [],
  // For each column, the targets that have all its values, but perhaps by chance.
  chance_targets: List<List<Text>>,
}
  claim every method except [add_holding] {
    @likely == old @likely and @chance_targets == old @chance_targets
  }

// The reference's count is exact for `table` and the table in `file`.
pub spec fn is_exact_now(reference: Reference, table: Table, file: TableFile) -> Bool {
  every versions: Versions {
    if is_disk_faithful(versions) {
      versions.get(file.fingerprint) is some(to) and reference.is_exact(table, to)
    }
  }
}

pub fn lines(
  db: Database,
  tables: Fingerprints,
  table: Table,
  progress: Progress,
  rows_to_list: Size,
  edit finder: Finder,
) -> Lines {
  var lines = Lines { chance_targets: table.columns.map(_ => List<Text>()) }
  for name in progress.links.keys().sorted() {
    invariant every versions: Versions {
      if versions.get(progress.fingerprint) == table { finder.stays_right(old finder, versions) }
    }

    found = progress.links[name].references
    if found.is_empty() { continue }
    file = db.open_unchanged(TableName(name), tables)
    for reference in found {
      invariant every versions: Versions {
        if versions.get(progress.fingerprint) == table { finder.stays_right(old finder, versions) }
      }

      if reference.offender_count == 0 {
        lines.add_holding(table, name, file, reference)
      } else {
        rows = finder.offending_rows(table, progress.fingerprint, file, reference)
        lines.add_near_miss(table, name, file, reference, rows, rows_to_list)
      }
    }
  }

  lines
}

fn Lines.add_holding(edit self, table: Table, name: Str, file: TableFile, reference: Reference) {
  if is_likely(table, name, file, reference, offending: []) {
    @likely.push(statement(table, "refers to", name, file, reference))
  } else {
    @chance_targets[reference.column].push(target_text(name, file, reference.target_column))
  }
}

fn Lines.add_near_miss(
  edit self,
  table: Table,
  name: Str,
  file: TableFile,
  reference: Reference,
  rows: [Int],
  rows_to_list: Size,
) {
  likely = is_likely(table, name, file, reference, rows)
  said = statement(table, if likely { "refers to" } else { "fits" }, name, file, reference)
  edit section = if likely { @nearly_likely } else { @nearly_possible }
  section.push("{said}, except in {reference.offender_count.with_noun("row")}")
  if rows_to_list == 0 { return }

  section.append(
    display.first_few(
      rows,
      rows_to_list,
      row => offenses.of_unmatched(table, [reference.column], row),
    )
  )
}

// A column of small numbers may fit every table, so it gets one line for them all.
pub fn Lines.possible(self, table: Table) -> List<Text> {
  var lines = List<Text>()
  for column, targets in @chance_targets {
    if targets.is_empty() { continue }
    lines.push("{display.text(table.columns[column].name)} fits {targets.join(", ")}")
  }

  lines
}

pub fn is_likely(
  table: Table,
  name: Str,
  file: TableFile,
  reference: Reference,
  offending: [Int],
) -> Bool {
  summary = file.summary(reference.target_column)
  facts = TargetFacts {
    table_name: name,
    column_name: summary.name,
    value_count: summary.value_count,
  }

  likelihood.is_likely(table.columns[reference.column], offending, facts)
}

fn statement(table: Table, verb: Str, name: Str, file: TableFile, reference: Reference) -> Text {
  column = display.text(table.columns[reference.column].name)
  "{column} {verb} {target_text(name, file, reference.target_column)}"
}

fn target_text(table_name: Str, file: TableFile, column: Int) -> Text {
  name = "{display.text(table_name)}({display.text(file.summary(column).name)})"
  repeats = references.repeat_count(file, column)
  if repeats == 0 { name } else { "{name} with its {repeats.with_noun("repeat")}" }
}
