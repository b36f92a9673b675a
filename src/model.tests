// A slow and obvious profiler, for the tests to compare with. It reads cells as text, and takes no
// shortcuts.
import ./tables { Table }

pub fn cells(table: Table, columns: [Int], row: Int) -> List<Text?> {
  columns.map(column => table.columns[column].cell(row).map(value => Text(value)))
}

// The fewest rows that would have to go for the rule to hold. With no `right`, `left` is a key.
pub fn offender_count(table: Table, left: [Int], right: Int?) -> Int {
  var tallies = Map<List<Text?>, Map<List<Text?>, Int>>()
  for row in 0..table.row_count {
    answer = if right is some(column) { cells(table, [column], row) } else { [some("{row}")] }
    tallies.get_or_insert(cells(table, left, row), Map()).increment(answer)
  }

  table.row_count - tallies.values().sum(tally => tally.values().max() else 0)
}

// Includes none of the columns, and all of them.
pub fn subsets(columns: [Int]) -> List<List<Int>> {
  var found: List<List<Int>> = [[]]
  for column in columns { found.append(found.map(subset => subset + [column])) }
  found
}

// A rule's left and right sides, and its number of offending rows.
pub type Found = (List<Int>, Int?, Int)

// Everything that a profile should find in the table, as README.md describes it.
pub fn findings(table: Table, max_columns: Int, percent: Int) -> Set<Found> {
  columns = List.filled_by(table.columns.size, column => column)
  lefts = subsets(columns).filter(left => left.size <= max_columns)
  repeats = Map.of(lefts, left => (left, offender_count(table, left, none)))

  var found = Set<Found>()
  for right in [none] + columns.map(column => some(column)) {
    counts = Map.of(lefts, left => (left, offender_count(table, left, right)))
    close = lefts.filter(left => {
      100 * counts[left] <= percent * if right is none { table.row_count } else { repeats[left] }
    })

    for left in close {
      if right is some(column) and (left.has(column) or repeats[left] == 0) { continue }
      smaller = subsets(left).filter(part => part != left)
      if smaller.any(part => counts[part] == 0) { continue }
      if counts[left] > 0 and smaller.any(part => close.has(part)) { continue }
      found.add((left, right, counts[left]))
    }
  }

  found
}
