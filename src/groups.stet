// The rows that agree in some columns, in groups. A row that agrees with no other can't break a
// rule, so it's left out, and each column that's added leaves fewer rows to scan.
import ./tables { Column, Table }

// `rows` has one group after another, each in order, and `ends` says where each one ends.
pub type Groups { rows: List<u32> = [], ends: List<u32> = [] }

// Working space with an entry for each code. Every count is 0 between calls, so that a scan costs
// as much as its rows, however many values the column has.
pub type Scratch { counts: List<u32>, places: List<u32>, codes: List<u32> = [] }

pub fn Scratch.new(table: Table) -> Scratch {
  size = table.columns.map(column => column.code_count()).max() else 0
  Scratch { counts: List.filled(size, u32(0)), places: List.filled(size, u32(0)) }
}

// With no columns to tell them apart, all the rows agree.
pub fn Groups.of_all(row_count: Size) -> Groups {
  if row_count < 2 { return Groups {} }
  Groups { rows: List.filled_by(row_count, row => u32(row)), ends: [u32(row_count)] }
}

pub fn Groups.row_count(self) -> Size { @rows.size }

// The number of rows that agree with an earlier one.
pub fn Groups.repeat_count(self) -> Size { @rows.size - @ends.size }

pub fn Groups.count(self) -> Size { @ends.size }

pub fn Groups.group(self, index: Int) -> [u32] {
  start = if index == 0 { 0 } else { @ends[index - 1] }
  @rows[start..@ends[index]]
}

// A sample of `size` rows. It takes whole groups where it can, since rows that were picked at
// random would seldom agree with each other, and so would disprove little.
pub fn Groups.sample(self, size: Size) -> Groups {
  require 0 < size <= @rows.size

  var ends = copy @ends[..@ends.partition_point(end => end < size)]
  ends.push(u32(size))
  Groups { rows: copy @rows[..size], ends }
}

// The groups of rows that also agree in `column`.
pub fn Groups.split(self, column: Column, edit scratch: Scratch) -> Groups {
  var parts = Groups {}
  for index in 0..@ends.size {
    group = @group(index)
    scratch.codes.clear()
    for row in group { scratch.codes.push(column.codes[row]) }
    for code in scratch.codes { scratch.counts[code] += 1 }

    for at, code in scratch.codes {
      count = replace(edit scratch.counts[code], 0)
      if count == 1 { continue }
      if count > 1 {
        // This is the first row with its code, so it makes room for them all.
        scratch.places[code] = u32(parts.rows.size)
        parts.rows.grow_by(count, 0)
        parts.ends.push(u32(parts.rows.size))
      }

      parts.rows[scratch.places[code]] = group[at]
      scratch.places[code] += 1
    }
  }

  parts
}

pub fn Groups.split_by_all(self, table: Table, columns: [Int], edit scratch: Scratch) -> Groups {
  first = columns.first() else return self
  var parts = @split(table.columns[first], edit scratch)
  for column in columns[1..] { parts = parts.split(table.columns[column], edit scratch) }
  parts
}

// The number of rows whose value in `column` isn't their group's commonest. Stops and returns none
// as soon as that's above `limit`.
pub fn Groups.count_odd_rows(self, column: Column, limit: Size, edit scratch: Scratch) -> Size? {
  var odd_count = 0
  for index in 0..@ends.size {
    group = @group(index)
    var seen = 0, commonest = 0
    while seen < group.size and odd_count + seen - commonest <= limit {
      edit count = scratch.counts[column.codes[group[seen]]]
      count += 1
      commonest = max(commonest, Int(count))
      seen += 1
    }

    for row in group[..seen] { scratch.counts[column.codes[row]] = 0 }
    odd_count += seen - commonest
    if odd_count > limit { return none }
  }

  odd_count
}
