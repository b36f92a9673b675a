// The report's lines about references.
import ./display
import ./offenses
import ./references { Reference }
import ./shown_references { ShownReference }
import ./tables { Table }

// The references that may be chance are kept apart, or they would bury the likely ones.
pub type Lines {
  pub readonly likely: List<Text> = [],
  pub readonly nearly_likely: List<Text> = [],
  pub readonly nearly_possible: List<Text> = [],
  // For each column, the targets that have all its values, but perhaps by chance.
  chance_targets: List<List<Text>>,
}
  claim every method except [add_holding] {
    @likely == old @likely and @chance_targets == old @chance_targets
  }

pub fn lines(table: Table, found: [ShownReference], rows_to_list: Size) -> Lines {
  var lines = Lines { chance_targets: table.columns.map(_ => List<Text>()) }
  for shown in found {
    if shown.holds() {
      lines.add_holding(table, shown)
    } else {
      lines.add_near_miss(table, shown, rows_to_list)
    }
  }

  lines
}

fn Lines.add_holding(edit self, table: Table, shown: ShownReference) {
  if shown.is_likely {
    @likely.push(statement(table, shown))
  } else {
    @chance_targets[shown.reference.column].push(target_text(shown))
  }
}

fn Lines.add_near_miss(edit self, table: Table, shown: ShownReference, rows_to_list: Size) {
  Reference { column, offender_count, .. } = shown.reference
  edit section = if shown.is_likely { @nearly_likely } else { @nearly_possible }
  section.push("{statement(table, shown)}, except in {offender_count.with_noun("row")}")
  for row in shown.listed_rows {
    section.push("  {offenses.of_unmatched(table, [column], row)}")
  }

  if 0 < rows_to_list < offender_count {
    section.push(display.and_more(offender_count - rows_to_list))
  }
}

// A column of small numbers may fit every table, so it gets one line for them all.
pub fn Lines.possible(self, table: Table) -> List<Text> {
  var lines = List<Text>()
  for column, targets in @chance_targets {
    if targets.is_empty() { continue }
    lines.push("{display.text(table.columns[column].name)} fits {targets.join(", ")}")
  }

  lines
}

fn statement(table: Table, shown: ShownReference) -> Text {
  column = display.text(table.columns[shown.reference.column].name)
  verb = if shown.is_likely { "refers to" } else { "fits" }
  "{column} {verb} {target_text(shown)}"
}

fn target_text(shown: ShownReference) -> Text {
  name = "{display.text(shown.target.table_name)}({display.text(shown.target.column_name)})"
  repeats = shown.target_repeats
  if repeats == 0 { name } else { "{name} with its {repeats.with_noun("repeat")}" }
}
