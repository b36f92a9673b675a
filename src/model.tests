// A slow and obvious profiler, for the tests to compare with. It reads cells as text, and takes no
// shortcuts.
import ./tables { Table }

pub type Percent = Int where 0 <= it <= 10

pub fn cells(table: Table, columns: [Int], row: Int) -> List<Text?> {
  columns.map(column => table.columns[column].cell(row).map(value => Text(value)))
}

// The fewest rows that would have to go for the rule to hold. With no `right`, `left` is a key.
pub fn offender_count(table: Table, left: [Int], right: Int?) -> Int {
  var tallies = Map<List<Text?>, Map<List<Text?>, Int>>()
  for row in 0..table.row_count {
    answer = if right is some(column) { cells(table, [column], row) } else { [some("{row}")] }
    tallies.get_or_insert(cells(table, left, row), Map()).increment(answer)
  }

  table.row_count - tallies.values().sum(tally => tally.values().max() else 0)
}

// Includes none of the columns, and all of them.
pub fn subsets(columns: [Int]) -> List<List<Int>> {
  var found: List<List<Int>> = [[]]
  for column in columns { found.append(found.map(subset => subset + [column])) }
  found
}

// A rule's left and right sides, and its number of offending rows.
pub type Found = (List<Int>, Int?, Int)

// Everything that a profile should find in the table, as README.md describes it.
pub fn findings(table: Table, max_columns: Int, percent: Int) -> Set<Found> {
  columns = List.filled_by(table.columns.size, column => column)
  lefts = subsets(columns).filter(left => left.size <= max_columns)
  repeats = Map.of(lefts, left => (left, offender_count(table, left, none)))

  var found = Set<Found>()
  for right in [none] + columns.map(column => some(column)) {
    counts = Map.of(lefts, left => (left, offender_count(table, left, right)))
    close = lefts.filter(left => {
      100 * counts[left] <= percent * if right is none { table.row_count } else { repeats[left] }
    })

    for left in close {
      if right is some(column) and (left.has(column) or repeats[left] == 0) { continue }
      smaller = subsets(left).filter(part => part != left)
      if smaller.any(part => counts[part] == 0) { continue }
      if counts[left] > 0 and smaller.any(part => close.has(part)) { continue }
      found.add((left, right, counts[left]))
    }
  }

  found
}

// The columns where at least two rows have a value, no two of those are equal, and at least two
// rows have none.
pub fn optional_keys(table: Table) -> List<Int> {
  List.filled_by(table.columns.size, column => column).filter(column => {
    values = present_cells(table, column)
    values.size >= 2
      and values.all(value => values.count(other => other == value) == 1)
      and table.row_count - values.size >= 2
  })
}

// Every reference that a profile should find from one table to another: its column, its target's
// column and its number of offending rows.
pub fn references(
  from: Table,
  to: Table,
  is_same_table: Bool,
  percent: Int,
) -> List<(Int, Int, Int)> {
  var found = List<(Int, Int, Int)>()
  for column in 0..from.columns.size {
    for target in 0..to.columns.size {
      (values, targets) = (present_cells(from, column), present_cells(to, target))
      if values.is_empty() or targets.is_empty() or is_same_table and column == target { continue }
      different = Set.of(targets)
      if 100 * (targets.size - different.size) > percent * targets.size { continue }
      offenders = values.count(value => not different.has(value))
      if 100 * offenders <= percent * values.size { found.push((column, target, offenders)) }
    }
  }

  found
}

fn present_cells(table: Table, column: Int) -> List<Text> {
  List.filled_by(table.row_count, row => cells(table, [column], row)[0]).filter_map(cell => cell)
}

// The rows that the report should list for a key or a dependency, as NOTES.md describes them.
pub fn offending_rows(table: Table, left: [Int], right: Int?) -> List<Int> {
  var found = List<Int>()
  for _, rows in all_rows(table).group_by(row => cells(table, left, row)) {
    column = right else {
      found.extend(rows[1..])
      continue
    }

    alike = rows.group_by(row => cells(table, [column], row)).values()
    for others in alike.sorted_by(each => (-each.size, each[0]))[1..] { found.extend(others) }
  }

  found.sorted()
}

pub fn unmatched_in_column(from: Table, column: Int, to: Table, target: Int) -> List<Int> {
  targets = present_cells(to, target)
  all_rows(from)
    .filter(row => cells(from, [column], row)[0] is some(value) and not targets.has(value))
}

pub fn unmatched_rows(from: Table, columns: [Int], to: Table, targets: [Int]) -> List<Int> {
  known = Set.of(all_rows(to).map(row => cells(to, targets, row)))
  present_rows(from, columns).filter(row => not known.has(cells(from, columns, row)))
}

pub fn present_rows(table: Table, columns: [Int]) -> List<Int> {
  all_rows(table).filter(row => not cells(table, columns, row).has(none))
}

pub fn all_rows(table: Table) -> List<Int> { List.filled_by(table.row_count, row => row) }
