// Helpers that make tables for the other tests.
import bytes { Bytes }
import random
import ./tables { ColumnBuilder, Table }

// Each row is its cells with spaces between them, and - is a missing value. The first is the
// header.
pub fn table_of(rows: [Str]) -> Table {
  var builders = rows[0].words().map(name => ColumnBuilder(name))
  for row in rows[1..] {
    for at, cell in row.words().list() {
      builders[at].add(if cell == "-" { none } else { cell })
    }
  }

  var columns = List<tables.Column>()
  for builder in take builders { columns.push(builder.finish()) }
  Table { row_count: rows.size - 1, columns }
}

pub type RowCount = Int where 0 <= it <= 300

// A table of five columns. Some are random, and others are worked out from the row's number or from
// earlier columns, with a few slips, so that rules and near misses are common.
pub fn random_table(seed: Int, row_count: RowCount) -> Table {
  var rng = random.new(seed), numbers = List<List<Int>>()
  for _ in 0..5 {
    spread = [1, 2, 3, 7, 20, 60, 1000, 1000][rng.below(8)]
    slip_chance = [0.0, 0.0, 0.01, 0.05][rng.below(4)]
    (kind, first, second) = (rng.below(4), rng.choice(numbers), rng.choice(numbers))
    numbers.push(List.filled_by(row_count, row => {
      if rng.chance(slip_chance) { return rng.below(spread + 1) }
      match (kind, first, second) {
        (0, _, _) => row % spread
        (1, some(a), _) => a[row] % spread
        (2, some(a), some(b)) => (a[row] + 3 * b[row]) % spread
        else => rng.below(spread)
      }
    }))
  }

  columns = List.filled_by(numbers.size, at => {
    var builder = ColumnBuilder("c{at}")
    for number in numbers[at] {
      builder.add(if number == 1 { none } else { "{number}"[..] })
    }

    builder.finish()
  })

  Table { row_count, columns }
}

// A table of five columns with many missing values, and others that are seldom repeated, so that
// optional keys are common, and so are columns that just fail to be one.
pub fn sparse_table(seed: Int, row_count: RowCount) -> Table {
  var rng = random.new(seed)
  columns = List.filled_by(5, at => {
    var builder = ColumnBuilder("c{at}")
    gap_chance = [0.1, 0.5, 0.9][rng.below(3)]
    for row in 0..row_count {
      number = if rng.chance(0.05) { rng.below(row_count) } else { row }
      builder.add(if rng.chance(gap_chance) { none } else { "{number}"[..] })
    }

    builder.finish()
  })

  Table { row_count, columns }
}

// It's written as a Column is, but can hold anything.
pub data UncheckedColumn { name: Text = "a", values: List<Text>, codes: List<u32> }

pub UncheckedColumn is Bytes
