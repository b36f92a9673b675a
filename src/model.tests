// A slow and obvious profiler, for the tests to compare with. It reads cells as text, and takes no
// shortcuts.
import ./tables { Table }

pub fn cells(table: Table, columns: [Int], row: Int) -> List<Text?> {
  columns.map(column => table.columns[column].cell(row).map(value => Text(value)))
}

// The fewest rows that would have to go for the rule to hold. With no `right`, `left` is a key.
pub fn offender_count(table: Table, left: [Int], right: Int?) -> Int {
  var tallies = Map<List<Text?>, Map<List<Text?>, Int>>()
  for row in 0..table.row_count {
    answer = if right is some(column) { cells(table, [column], row) } else { [some("{row}")] }
    tallies.get_or_insert(cells(table, left, row), Map()).increment(answer)
  }

  table.row_count - tallies.values().sum(tally => tally.values().max() else 0)
}

// Includes none of the columns, and all of them.
pub fn subsets(columns: [Int]) -> List<List<Int>> {
  var found: List<List<Int>> = [[]]
  for column in columns { found.append(found.map(subset => subset + [column])) }
  found
}
