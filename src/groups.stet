// The rows that agree in some columns, in groups. A row that agrees with no other can't break a
// rule, so it's left out, and each column that's added leaves fewer rows to scan.
part proofs/groups, proofs/agreement, proofs/excess

import ./mending
import ./table_rules { agree, clash }
import ./tables { Column, Table }

// `rows` has one group after another, each in order, and `ends` says where each one ends.
pub type Groups { rows: List<u32> = [], ends: List<u32> = [] }
  claim are_ends(@ends, @rows.size)

// The rows of each group.
pub spec fn Groups.lists(self) -> [[u32]] { lists_of(@rows, @ends) }

// The rows of each list agree in `left`, and those of two lists don't. A sample is like this too.
pub spec fn are_groups(lists: [[u32]], table: Table, left: [Int]) -> Bool {
  every at, list in lists {
    is_group(list, table, left)
      and every earlier in 0..at { are_apart(lists[earlier], list, table, left) }
  }
}

pub spec fn is_group(list: [u32], table: Table, left: [Int]) -> Bool {
  not list.is_empty() and list.all_distinct(row => row) and every a in list {
    a < table.row_count and every b in list { agree(table, left, a, b) }
  }
}

spec fn are_apart(list: [u32], other: [u32], table: Table, left: [Int]) -> Bool {
  every a in list {
    every b in other { not agree(table, left, a, b) }
  }
}

// No row that agrees with another is left out.
pub spec fn are_complete(lists: [[u32]], table: Table, left: [Int]) -> Bool {
  every a in 0..table.row_count {
    every b in 0..table.row_count {
      if a != b and agree(table, left, a, b) { are_together(lists, u32(a), u32(b)) }
    }
  }
}

spec fn are_together(lists: [[u32]], a: u32, b: u32) -> Bool {
  any list in lists { list.has(a) and list.has(b) }
}

// Working space with an entry for each code. Every count is 0 between calls, so that a scan costs
// as much as its rows, however many values the column has.
pub type Scratch { counts: List<u32>, places: List<u32>, codes: List<u32> = [] }
  claim every count in @counts { count == 0 }

pub fn Scratch.new(table: Table) -> Scratch {
  size = table.columns.map(column => column.code_count()).max() else 0
  Scratch { counts: List.filled(size, u32(0)), places: List.filled(size, u32(0)) }
}

spec fn is_all_rows(lists: [[u32]], row_count: Int) -> Bool {
  if row_count < 2 {
    lists.is_empty()
  } else {
    lists.size == 1 and lists[0] == range_list(0, row_count)
  }
}

// With no columns to tell them apart, all the rows agree.
pub fn Groups.of_all(row_count: Size) -> Groups {
  claim is_all_rows(result.lists(), row_count)

  if row_count < 2 { return Groups {} }
  Groups { rows: List.filled_by(row_count, row => u32(row)), ends: [u32(row_count)] }
}

pub fn Groups.row_count(self) -> Size { @rows.size }

// The number of rows that agree with an earlier one.
pub fn Groups.repeat_count(self) -> Size {
  claim result == @lists().sum(list => list.size - 1) by { sizes_add_up(@rows, @ends, @ends.size) }

  @rows.size - @ends.size
}

pub fn Groups.count(self) -> Size { @ends.size }

pub fn Groups.group(self, index: Int) -> [u32] {
  claim 0 <= index < @lists().size and result == @lists()[index]

  start = if index == 0 { 0 } else { @ends[index - 1] }
  @rows[start..@ends[index]]
}

// A sample of `size` rows. It takes whole groups where it can, since rows that were picked at
// random would seldom agree with each other, and so would disprove little.
pub fn Groups.sample(self, size: Size) -> Groups {
  require 0 < size <= @rows.size
  claim result.lists().size <= @lists().size
  claim every at, list in result.lists() { list.is_prefix_of(@lists()[at]) }

  var ends = copy @ends[..@ends.partition_point(end => end < size)]
  ends.push(u32(size))
  Groups { rows: copy @rows[..size], ends }
}

// The number of the rows that have this code.
pub spec fn tally(rows: [u32], column: Column, code: Int) -> Int { having(rows, column, code).size }

spec fn having(rows: [u32], column: Column, code: Int) -> [u32] {
  opaque
  rows.filter(row => column.code_at(row) == code)
}

// For each code that two or more of the rows have, the rows that have it.
spec fn parts_of(rows: [u32], column: Column) -> [[u32]] {
  repeated_codes(rows, column, rows.size).map(code => having(rows, column, code))
}

// The groups of rows that also agree in `column`.
pub fn Groups.split(self, column: Column, edit scratch: Scratch) -> Groups {
  claim result.lists() == @lists().flat_map(list => parts_of(list, column))

  var parts = Groups {}
  for index in 0..@ends.size { parts.add_parts(@group(index), column, edit scratch) }

  parts
}

fn Groups.add_parts(edit self, group: [u32], column: Column, edit scratch: Scratch) {
  claim @lists() == old @lists() + parts_of(group, column)

  spec (old_rows, old_ends) = (@rows, @ends)
  scratch.codes.clear()
  for row in group { scratch.codes.push(column.codes[row]) }
  prove scratch.codes.size == group.size
    and every at, code in scratch.codes { code == column.code_at(group[at]) }
  for at, code in scratch.codes {
    invariant every each, count in scratch.counts { count == tally(group[..at], column, each) }

    scratch.counts[code] += 1
    proof one_more_row(group, column, at)
  }

  for at, code in scratch.codes {
    spec opened = repeated_codes(group, column, at)

    invariant every each, count in scratch.counts {
      count == if tally(group[..at], column, each) > 0 { 0 } else { tally(group, column, each) }
    }

    invariant are_ends(@ends, @rows.size),
      old_rows.is_prefix_of(@rows),
      old_ends.is_prefix_of(@ends)
    invariant @ends.size == old_ends.size + opened.size
    invariant every index, each in opened {
      start = start_of(@ends, old_ends.size + index)
      @ends[old_ends.size + index] == start + tally(group, column, each)
        and scratch.places.get(each) is some(place)
        and place == start + tally(group[..at], column, each)
    }

    invariant every index, each in opened {
      is_placed(@rows, start_of(@ends, old_ends.size + index), having(group[..at], column, each))
    }

    proof one_more_row(group, column, at)
    count = replace(edit scratch.counts[code], 0)
    if count == 1 { continue }
    if count > 1 {
      // This is the first row with its code, so it makes room for them all.
      scratch.places[code] = u32(@rows.size)
      @rows.grow_by(count, 0)
      @ends.push(u32(@rows.size))
    }

    @rows[scratch.places[code]] = group[at]
    scratch.places[code] += 1
  }

  prove group[..group.size] == group
  prove every index in 0..old_ends.size {
    lists_of(@rows, @ends)[index] == lists_of(old_rows, old_ends)[index]
  }

  prove every index, list in parts_of(group, column) {
    lists_of(@rows, @ends)[old_ends.size + index] == list
  }
}

pub spec fn split_lists(lists: [[u32]], table: Table, columns: [Int]) -> [[u32]] {
  last = columns.last() else return lists
  earlier = split_lists(lists, table, columns[..columns.size - 1])
  column = table.columns.get(last) else return earlier
  earlier.flat_map(list => parts_of(list, column))
}

pub fn Groups.split_by_all(self, table: Table, columns: [Int], edit scratch: Scratch) -> Groups {
  claim result.lists() == split_lists(@lists(), table, columns)

  first = columns.first() else return self
  var parts = @split(table.columns[first], edit scratch)
  for at in 1..columns.size {
    parts = parts.split(table.columns[columns[at]], edit scratch)
  }

  parts
}

// The number of the rows that have their commonest code.
pub spec fn top_tally(rows: [u32], column: Column) -> Int {
  claim 0 <= result <= rows.size
  claim every code: Int { tally(rows, column, code) <= result }
  claim rows.is_empty() or any row in rows { tally(rows, column, column.code_at(row)) == result }

  last = rows.last() else return 0
  one_more_row(rows, column, rows.size - 1)
  max(top_tally(rows[..rows.size - 1], column), tally(rows, column, column.code_at(last)))
}

pub spec fn odd_rows(lists: [[u32]], column: Column) -> Int {
  claim result >= 0

  lists.sum(list => list.size - top_tally(list, column))
}

// The number of rows whose value in `column` isn't their group's commonest. Stops and returns none
// as soon as that's above `limit`.
pub fn Groups.count_odd_rows(self, column: Column, limit: Size, edit scratch: Scratch) -> Size? {
  spec exact = odd_rows(@lists(), column)
  claim if exact <= limit { result == exact } else { result is none }

  var odd_count = 0
  for index in 0..@ends.size {
    invariant every count in scratch.counts { count == 0 }
    invariant odd_count == odd_rows(@lists()[..index], column), odd_count <= limit

    group = @group(index)
    var seen = 0, commonest = 0
    while seen < group.size and odd_count + seen - commonest <= limit {
      invariant 0 <= seen <= group.size and commonest == top_tally(group[..seen], column)
      invariant every code, each in scratch.counts { each == tally(group[..seen], column, code) }

      proof one_more_row(group, column, seen)
      edit count = scratch.counts[column.codes[group[seen]]]
      count += 1
      commonest = max(commonest, Int(count))
      seen += 1
    }

    for at, row in group[..seen] {
      invariant every code, count in scratch.counts {
        count == 0 or any later in at..seen { column.code_at(group[later]) == code }
      }

      scratch.counts[column.codes[row]] = 0
    }

    odd_count += seen - commonest
    proof odd_rows_only_grow(group, column, seen)
    if odd_count > limit { return none }
  }

  odd_count
}
