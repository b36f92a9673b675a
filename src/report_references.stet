// The report's lines about references.
import ./database { Database, TableName }
import ./display
import ./likelihood { TargetFacts }
import ./offenders
import ./progress { Fingerprints, Progress }
import ./references { Reference }
import ./table_file { TableFile }
import ./tables { Table }

// The references that may be chance are kept apart, or they would bury the likely ones.
pub data Lines {
  likely: List<Text> = [],
  possible: List<Text> = [],
  nearly_likely: List<Text> = [],
  nearly_possible: List<Text> = [],
}

pub fn lines(
  db: Database,
  tables: Fingerprints,
  table: Table,
  progress: Progress,
  max_rows: Size,
) -> Lines {
  var lines = Lines {}, chance_targets = table.columns.map(_ => List<Text>())
  for name in progress.links.keys().sorted() {
    found = progress.links[name].references
    if found.is_empty() { continue }
    file = db.open_unchanged(TableName(name), tables)
    for reference in found {
      column = table.columns[reference.column]
      summary = file.summary(reference.target_column)
      facts = TargetFacts {
        table_name: name,
        column_name: summary.name,
        value_count: summary.value_count,
      }

      is_likely = likelihood.is_likely(column, facts)
      target = target_text(name, file, reference.target_column)
      verb = if is_likely { "refers to" } else { "fits" }
      statement = "{display.text(column.name)} {verb} {target}"

      if reference.offender_count > 0 {
        edit section = if is_likely { lines.nearly_likely } else { lines.nearly_possible }
        section.push("{statement}, except in {reference.offender_count.with_noun("row")}")
        section.append(offending_rows(table, file, reference, max_rows))
      } else if is_likely {
        lines.likely.push(statement)
      } else {
        chance_targets[reference.column].push(target)
      }
    }
  }

  // A column of small numbers may fit every table, so it gets one line for them all.
  for column, targets in chance_targets {
    if targets.is_empty() { continue }
    lines.possible.push("{display.text(table.columns[column].name)} fits {targets.join(", ")}")
  }

  lines
}

fn target_text(table_name: Str, file: TableFile, column: Int) -> Text {
  name = "{display.text(table_name)}({display.text(file.summary(column).name)})"
  repeats = references.repeat_count(file, column)
  if repeats == 0 { name } else { "{name} with its {repeats.with_noun("repeat")}" }
}

fn offending_rows(
  table: Table,
  file: TableFile,
  reference: Reference,
  max_rows: Size,
) -> List<Text> {
  if max_rows == 0 { return [] }
  column = table.columns[reference.column]
  rows = offenders.of_reference(column, file.read_column(reference.target_column))
  display.first_few(rows, max_rows, row => {
    "row {row + 1} has no match for {display.cell(column, row)}: {display.row(table, row)}"
  })
}
