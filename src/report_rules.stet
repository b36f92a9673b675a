// The report's lines about keys and dependencies.
import ./display
import ./offenders
import ./offenses
import ./optional_keys
import ./search { Finding, Knowledge }
import ./table_rules { Rule }
import ./tables { Column, Table }

// The line begins with the words for this rule.
pub spec fn states(line: Text, table: Table, rule: Rule) -> Bool {
  opaque
  statement(table, rule) returns _
    and if statement(table, rule) returns words { line.starts_with(words) }
}

// The line is the one for a column that's an optional key.
pub spec fn states_optional_key(line: Text, table: Table) -> Bool {
  any column in table.columns {
    optional_keys.is_optional_key(column) and is_line_of(line, column)
  }
}

pub spec fn omit_no_optional_key(lines: [Text], table: Table) -> Bool {
  every column in table.columns {
    if optional_keys.is_optional_key(column) {
      any line in lines { is_line_of(line, column) }
    }
  }
}

spec fn is_line_of(line: Text, column: Column) -> Bool {
  opaque
  optional_key_line(column) returns _
    and if optional_key_line(column) returns words { line == words }
}

// The lines state just the keys, or just the dependencies, that were found to hold. Among keys,
// they may also state optional ones.
pub spec fn state_holding(
  lines: [Text],
  table: Table,
  findings: [Finding],
  are_keys: Bool,
) -> Bool {
  are_found = every line in lines {
    (are_keys and states_optional_key(line, table)) or any finding in findings {
      is_listed(finding, are_keys) and states(line, table, finding.rule)
    }
  }

  are_found and every finding in findings {
    if is_listed(finding, are_keys) {
      any line in lines { states(line, table, finding.rule) }
    }
  }
}

fn is_listed(finding: Finding, are_keys: Bool) -> Bool {
  finding.offender_count == 0 and (finding.rule.right is none) == are_keys
}

// A few bad rows turn one true rule into many longer ones that hold by chance. So a rule that adds
// columns to a near miss says so, and comes after the others, and after the optional keys.
pub fn holding(table: Table, findings: [Finding], are_keys: Bool) -> List<Text> {
  claim state_holding(result, table, findings, are_keys)
  claim if are_keys { omit_no_optional_key(result, table) }

  knowledge = Knowledge(findings)
  var firm = List<Text>(), doubtful = List<Text>()
  for at, finding in findings {
    invariant state_holding(firm + doubtful, table, findings[..at], are_keys)

    if not is_listed(finding, are_keys) { continue }
    rule = finding.rule
    if near_miss_within(knowledge, rule) is some(near) {
      doubt = ", perhaps by chance: see the near miss \"{statement(table, near.rule)}\""
      doubtful.push(holding_line(table, rule, doubt))
    } else {
      firm.push(holding_line(table, rule, ""))
    }
  }

  if are_keys { firm + optional_key_lines(table) + doubtful } else { firm + doubtful }
}

fn optional_key_lines(table: Table) -> List<Text> {
  claim every line in result { states_optional_key(line, table) }
  claim omit_no_optional_key(result, table)

  optional_keys.of_table(table).map(column => optional_key_line(table.columns[column]))
}

fn optional_key_line(column: Column) -> Text {
  rows = (column.codes.size - column.missing_count()).with_noun("row")
  "({display.text(column.name)}) is unique where present, with a value in {rows}"
}

// The near miss that the rule only adds columns to, so that it holds perhaps by chance.
pub fn near_miss_within(knowledge: Knowledge, rule: Rule) -> Finding? {
  related = knowledge.within(rule.left)
  related.first_where(other => {
    other.offender_count > 0 and (other.rule.right is none or other.rule.right == rule.right)
  })
}

fn holding_line(table: Table, rule: Rule, doubt: Str) -> Text {
  claim states(result, table, rule)

  statement(table, rule) + gaps_in_key(table, rule) + doubt
}

// SQL won't take such a key as a primary key.
fn gaps_in_key(table: Table, rule: Rule) -> Text {
  if rule.right is not none { return "" }
  gaps = rule.left.filter(column => table.columns[column].codes.has(tables.missing))
  if gaps.is_empty() { "" } else { ", with a missing value in {names(table, gaps)}" }
}

pub fn near_misses(table: Table, findings: [Finding], rows_to_list: Size) -> List<Text> {
  var lines = List<Text>()
  for finding in findings {
    if finding.offender_count > 0 { lines.append(near_miss_lines(table, finding, rows_to_list)) }
  }

  lines
}

fn near_miss_lines(table: Table, finding: Finding, rows_to_list: Size) -> List<Text> {
  // If the saved count is right, the rows that are found now are as many.
  claim every offenders.of_rule(searched, broken) returned rows {
    searched == table
      and broken == finding.rule
      and if finding.is_exact(table) { rows.size == finding.offender_count }
  }

  Finding { rule, offender_count } = finding
  heading = "{statement(table, rule)}, except in {offender_count.with_noun("row")}"
  if rows_to_list == 0 { return [heading] }
  found = offenders.of_rule(table, rule)
  [heading] + display.first_few(found, rows_to_list, each => offenses.of_clash(table, rule, each))
}

fn statement(table: Table, rule: Rule) -> Text {
  match (rule.left.is_empty(), rule.right) {
    (true, none) => "no column is needed to tell so few rows apart"
    (false, none) => "({names(table, rule.left)}) is a key"
    (true, some(right)) => "{names(table, [right])} never varies"
    (false, some(right)) => "({names(table, rule.left)}) determines {names(table, [right])}"
  }
}

fn names(table: Table, columns: [Int]) -> Text {
  columns.map(column => display.text(table.columns[column].name)).join(", ")
}
