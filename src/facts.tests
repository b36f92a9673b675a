// Reduces a report to the facts that it states, and works out those facts from the model, so that a
// test can compare the two. Whether a fact is likely or doubtful is left out.
import ./model
import ./tables { Table }

pub fn in_report(report: Str) -> List<Text> {
  var facts = List<Text>(), table = "", heading = ""
  for line in report.lines() {
    if line.strip_prefix("Table ") is some(rest) {
      table = rest.cut(':').0
    } else if line.strip_prefix("      row ") is some(rest) {
      facts.push("{heading}: row {rest.cut(' ').0}")
    } else if line.strip_prefix("    ") is some(rest) {
      (said, exception) = rest.cut_text(", except in ")
      for statement in statements(said) {
        heading = "{table}: {statement} but for {exception else "0 rows"}"
        facts.push(heading)
      }
    }
  }

  facts.sorted()
}

fn statements(line: Str) -> List<Text> {
  plain =
    line.cut_text(", perhaps").0.cut_text(", with a missing").0.replace(" refers to ", " fits ")
  (column, some(targets)) = plain.cut_text(" fits ") else return [plain]
  targets.split(',').map(target => "{column} fits {target.trim().cut(' ').0}")
}

pub fn expected(tables: Map<Text, Table>, max_columns: Int, percent: Int) -> List<Text> {
  var facts = List<Text>()
  for name, table in tables {
    optional = model.optional_keys(table)
    for (left, right, count) in model.findings(table, max_columns, percent) {
      if right is none and count == 0 and optional.any(column => left.has(column)) { continue }
      rows = model.offending_rows(table, left, right)
      facts.append(with_rows("{name}: {rule_text(left, right)}", count, rows))
    }

    for column in optional {
      count = model.present_rows(table, [column]).size
      statement = "{name}: (c{column}) is unique where present, with a value in {count} rows"
      facts.append(with_rows(statement, 0, []))
    }

    for other, to in tables {
      for (column, target, count) in model.references(table, to, other == name, percent) {
        rows = model.unmatched_in_column(table, column, to, target)
        facts.append(with_rows("{name}: c{column} fits {other}(c{target})", count, rows))
      }
    }
  }

  facts.sorted()
}

fn rule_text(left: [Int], right: Int?) -> Text {
  names = left.map(column => "c{column}").join(", ")
  match (left.is_empty(), right) {
    (true, none) => "no column is needed to tell so few rows apart"
    (false, none) => "({names}) is a key"
    (true, some(column)) => "c{column} never varies"
    (false, some(column)) => "({names}) determines c{column}"
  }
}

fn with_rows(statement: Str, count: Int, rows: [Int]) -> List<Text> {
  heading = "{statement} but for {count.with_noun("row")}"
  [heading] + rows.map(row => "{heading}: row {row + 1}")
}
