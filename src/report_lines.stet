// Words the entries of a report.
import ./display
import ./offenders
import ./offenses
import ./outline { Entry }
import ./references { Reference }
import ./search { Finding }
import ./shown_references { ShownReference, ShownTarget }
import ./table_rules { Rule }
import ./tables { Column, Table }

pub fn of_entry(table: Table, entry: Entry, rows_to_list: Size) -> List<Text> {
  claim if entry.holding_rule() is some(rule) {
    result is [line] and line.starts_with(statement(table, rule))
  }

  claim if entry is :optional_key(at) {
    table.columns.get(at) is some(column) and result == [optional_key_line(column)]
  }

  claim before near_miss_lines(of, finding, _) { of == table and entry == :near_miss(finding) }
  claim before reference_lines(of, shown) { of == table and entry == :reference(shown) }

  match entry {
    :firm(rule) => [holding_line(table, rule)]
    :doubtful(rule, near_miss) => {
      doubt = ", perhaps by chance: see the near miss \"{statement(table, near_miss)}\""
      [holding_line(table, rule) + doubt]
    }
    :optional_key(column) => [optional_key_line(table.columns[column])]
    :near_miss(finding) => near_miss_lines(table, finding, rows_to_list)
    :reference(shown) => reference_lines(table, shown)
    :chance_fits(column, fitting) => {
      targets = fitting.map(shown => target_text(shown.target)).join(", ")
      ["{names(table, [column])} fits {targets}"]
    }
  }
}

fn optional_key_line(column: Column) -> Text {
  rows = (column.codes.size - column.missing_count()).with_noun("row")
  "({display.text(column.name)}) is unique where present, with a value in {rows}"
}

fn holding_line(table: Table, rule: Rule) -> Text {
  statement(table, rule) + gaps_in_key(table, rule)
}

// SQL won't take such a key as a primary key.
fn gaps_in_key(table: Table, rule: Rule) -> Text {
  if rule.right is not none { return "" }
  gaps = rule.left.filter(column => table.columns[column].codes.has(tables.missing))
  if gaps.is_empty() { "" } else { ", with a missing value in {names(table, gaps)}" }
}

fn near_miss_lines(table: Table, finding: Finding, rows_to_list: Size) -> List<Text> {
  // If the saved count is right, the rows that are found now are as many.
  claim every offenders.of_rule(searched, broken) returned rows {
    searched == table
      and broken == finding.rule
      and if finding.is_exact(table) { rows.size == finding.offender_count }
  }

  Finding { rule, offender_count } = finding
  found = if rows_to_list == 0 { [] } else { offenders.of_rule(table, rule) }
  listed = found.first_items(rows_to_list).map(each => offenses.of_clash(table, rule, each))
  with_exceptions(statement(table, rule), offender_count, listed)
}

fn reference_lines(table: Table, shown: ShownReference) -> List<Text> {
  Reference { column, offender_count, .. } = shown.reference
  verb = if shown.is_likely { "refers to" } else { "fits" }
  said = "{names(table, [column])} {verb} {target_text(shown.target)}"
  if shown.holds() { return [said] }

  listed = shown.listed_rows.map(row => offenses.of_unmatched(table, [column], row))
  with_exceptions(said, offender_count, listed)
}

// A near miss's own line, one for each row that's listed, and one that counts the rest.
fn with_exceptions(said: Str, offender_count: Size, take listed: List<Text>) -> List<Text> {
  var lines: List<Text> = ["{said}, except in {offender_count.with_noun("row")}"]
  listed_count = listed.size
  for offense in take listed { lines.push("  {offense}") }
  if 0 < listed_count < offender_count {
    lines.push(display.and_more(offender_count - listed_count))
  }

  lines
}

fn target_text(target: ShownTarget) -> Text {
  name = "{display.text(target.facts.table_name)}({display.text(target.facts.column_name)})"
  repeats = target.repeat_count
  if repeats == 0 { name } else { "{name} with its {repeats.with_noun("repeat")}" }
}

fn statement(table: Table, rule: Rule) -> Text {
  match (rule.left.is_empty(), rule.right) {
    (true, none) => "no column is needed to tell so few rows apart"
    (false, none) => "({names(table, rule.left)}) is a key"
    (true, some(right)) => "{names(table, [right])} never varies"
    (false, some(right)) => "({names(table, rule.left)}) determines {names(table, [right])}"
  }
}

fn names(table: Table, columns: [Int]) -> Text {
  columns.map(column => display.text(table.columns[column].name)).join(", ")
}
