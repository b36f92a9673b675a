// The report's lines about keys and dependencies.
import ./display
import ./offenders { Offender }
import ./rules { Rule }
import ./search { Finding, Knowledge }
import ./tables { Table }

pub fn keys(table: Table, findings: [Finding]) -> List<Text> {
  holding(table, findings, rule => rule.right is none)
}

pub fn dependencies(table: Table, findings: [Finding]) -> List<Text> {
  holding(table, findings, rule => rule.right is not none)
}

// A few bad rows turn one true rule into many longer ones that hold by chance. So a rule that adds
// columns to a near miss says so, and comes after the others.
fn holding(table: Table, findings: [Finding], is_wanted: fn(Rule) -> Bool) -> List<Text> {
  knowledge = Knowledge(findings)
  var firm = List<Text>(), doubtful = List<Text>()
  for Finding { rule, offender_count } in findings {
    if offender_count > 0 or not is_wanted(rule) { continue }
    related = knowledge.within(rule.left)
    near_miss = related.first_where(other => {
      other.offender_count > 0 and (other.rule.right is none or other.rule.right == rule.right)
    })

    line = statement(table, rule) + gaps_in_key(table, rule)
    if near_miss is some(near) {
      doubtful.push(
        "{line}, perhaps by chance: see the near miss \"{statement(table, near.rule)}\""
      )
    } else {
      firm.push(line)
    }
  }

  firm + doubtful
}

// SQL won't take such a key as a primary key.
fn gaps_in_key(table: Table, rule: Rule) -> Text {
  if rule.right is not none { return "" }
  gaps = rule.left.filter(column => table.columns[column].codes.has(tables.missing))
  if gaps.is_empty() { "" } else { ", with a missing value in {names(table, gaps)}" }
}

pub fn near_misses(table: Table, findings: [Finding], max_rows: Size) -> List<Text> {
  var lines = List<Text>()
  for Finding { rule, offender_count } in findings {
    if offender_count == 0 { continue }
    lines.push("{statement(table, rule)}, except in {offender_count.with_noun("row")}")
    if max_rows == 0 { continue }
    found = offenders.of_rule(table, rule)
    lines.append(display.first_few(found, max_rows, each => offense(table, rule, each)))
  }

  lines
}

fn statement(table: Table, rule: Rule) -> Text {
  match (rule.left.is_empty(), rule.right) {
    (true, none) => "no column is needed to tell so few rows apart"
    (false, none) => "({names(table, rule.left)}) is a key"
    (true, some(right)) => "{names(table, [right])} never varies"
    (false, some(right)) => "({names(table, rule.left)}) determines {names(table, [right])}"
  }
}

fn offense(table: Table, rule: Rule, offender: Offender) -> Text {
  Offender { row, kept } = offender
  problem = if rule.right is some(right) {
    "differs from row {kept + 1}, which has {display.cell(table.columns[right], kept)}"
  } else {
    "repeats row {kept + 1}"
  }

  "row {row + 1} {problem}: {display.row(table, row)}"
}

fn names(table: Table, columns: [Int]) -> Text {
  columns.map(column => display.text(table.columns[column].name)).join(", ")
}
