// Makes up rules about the sample tables, and works out what `check` should print for each from the
// text of their cells.
import random
import ./model { cells }
import ./tables { Table }

// `offenses` has a line for each offending row, and `spare` is a column that a key can do without.
pub data Expected { line: Text, offenses: List<Text>, spare: Int? = none }

pub fn output(list: [Expected]) -> Text {
  var printed = ""
  for Expected { line, offenses, spare } in list {
    verdict: Text = match (offenses.size, spare) {
      (0, none) => "holds"
      (0, some(column)) => "spare column c{column}"
      (count, _) => "broken in {count.with_noun("row")}"
    }

    printed.add("[{verdict}] {line}\n{offenses.join("")}")
  }

  printed + "{list.size} rules checked, {list.count(rule => not rule.offenses.is_empty())} broken\n"
}

pub fn random_rule(tables: Map<Text, Table>, edit rng: random.Rng) -> Expected {
  (name, other) = (tables.keys()[rng.below(tables.size)], tables.keys()[rng.below(tables.size)])
  (table, order, size) = (tables[name], shuffled_columns(edit rng), 1 + rng.below(4))
  (left, right) = (copy order[..size], order[4])
  targets = if rng.chance(0.5) { left } else { copy shuffled_columns(edit rng)[..size] }
  rule = match rng.below(5) {
    0 => key(table, left)
    1 => unique_where_present(table, left)
    2 => dependency(table, left, right, "{brackets(left)} determines c{right}")
    3 => dependency(table, [], right, "c{right} never varies")
    else => reference(table, left, other, tables[other], targets)
  }

  Expected { ..rule, line: "{name}: {rule.line}" }
}

fn shuffled_columns(edit rng: random.Rng) -> List<Int> {
  var columns: List<Int> = [0, 1, 2, 3, 4]
  rng.shuffle(edit columns)
  columns
}

fn key(table: Table, left: [Int]) -> Expected {
  spares = left.filter(column => {
    left.size > 1 and model.offender_count(table, left.filter(each => each != column), none) == 0
  })

  offenses = repeats(table, left, model.all_rows(table))
  Expected { line: "{brackets(left)} is a key", offenses, spare: spares.last() }
}

fn unique_where_present(table: Table, left: [Int]) -> Expected {
  offenses = repeats(table, left, model.present_rows(table, left))
  Expected { line: "{brackets(left)} is unique where present", offenses }
}

fn repeats(table: Table, left: [Int], rows: [Int]) -> List<Text> {
  var first_rows = Map<List<Text?>, Int>(), offenses = List<Text>()
  for row in rows {
    first = first_rows.get_or_insert(cells(table, left, row), row)
    if first != row {
      offenses.push(offense(table, row, "repeats row {first + 1}"))
    }
  }

  offenses
}

fn dependency(table: Table, left: [Int], right: Int, line: Str) -> Expected {
  rows = model.offending_rows(table, left, right)
  staying = model.all_rows(table).filter(row => not rows.has(row))
  groups = staying.group_by(row => cells(table, left, row))
  offenses = rows.map(row => {
    kept = groups[cells(table, left, row)][0]
    offense(table, row, "differs from row {kept + 1}, which has {shown(table, [right], kept)}")
  })

  Expected { line, offenses }
}

fn reference(table: Table, left: [Int], name: Str, to: Table, targets: [Int]) -> Expected {
  referring = if left.size == 1 { "c{left[0]}" } else { brackets(left) }
  offenses = model.unmatched_rows(table, left, to, targets)
    .map(row => offense(table, row, "has no match for {shown(table, left, row)}"))
  Expected { line: "{referring} refers to {name}{brackets(targets)}", offenses }
}

fn brackets(columns: [Int]) -> Text { "({columns.map(column => "c{column}").join(", ")})" }

fn offense(table: Table, row: Int, problem: Str) -> Text {
  "  row {row + 1} {problem}: {shown(table, [0, 1, 2, 3, 4], row)}\n"
}

fn shown(table: Table, columns: [Int], row: Int) -> Text {
  columns.map(column => "c{column}={table.columns[column].cell(row) else "NULL"}").join(", ")
}
