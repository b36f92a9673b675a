// Lemmas about how groups are laid out.
part of groups

spec fn start_of(ends: [u32], index: Int) -> Int { ends.get(index - 1) else 0 }

spec fn are_ends(ends: [u32], row_count: Int) -> Bool {
  start_of(ends, ends.size) == row_count and every b in 0..ends.size {
    0 < ends[b] <= row_count and every a in 0..b { ends[a] < ends[b] }
  }
}

spec fn lists_of(rows: [u32], ends: [u32]) -> [[u32]] {
  opaque

  claim result.size == ends.size
  claim if are_ends(ends, rows.size) {
    every index, list in result { list == rows[start_of(ends, index)..ends[index]] }
  }

  range_list(0, ends.size).map(index => rows.slice(start_of(ends, index), ends[index]) else [])
}

proof fn sizes_add_up(rows: [u32], ends: [u32], count: Int) {
  require are_ends(ends, rows.size), 0 <= count <= ends.size
  claim lists_of(rows, ends)[..count].sum(list => list.size - 1) == start_of(ends, count) - count

  if count > 0 { sizes_add_up(rows, ends, count - 1) }
}

spec fn is_placed(rows: [u32], start: Int, list: [u32]) -> Bool {
  every at, row in list { rows.get(start + at) == row }
}

// The codes of the first `count` rows that two or more of all the rows have, as they first appear.
spec fn repeated_codes(rows: [u32], column: Column, count: Int) -> [Int] {
  require 0 <= count <= rows.size
  claim result.all_distinct(code => code)
  claim every code in result {
    tally(rows[..count], column, code) > 0 and tally(rows, column, code) > 1
  }

  claim every code: Int {
    if tally(rows[..count], column, code) > 0 and tally(rows, column, code) > 1 { result.has(code) }
  }

  if count == 0 { return [] }
  one_more_row(rows, column, count - 1)
  earlier = repeated_codes(rows, column, count - 1)
  code = column.code_at(rows[count - 1])
  is_first = tally(rows[..count - 1], column, code) == 0
  if is_first and tally(rows, column, code) > 1 { earlier + [code] } else { earlier }
}

pub proof fn one_more_row(rows: [u32], column: Column, at: Int) {
  require 0 <= at < rows.size
  claim every code: Int {
    before = having(rows[..at], column, code)
    having(rows[..at + 1], column, code)
      == if column.code_at(rows[at]) == code { before + [rows[at]] } else { before }
  }

  claim every code: Int {
    tally(rows[..at + 1], column, code) <= tally(rows, column, code)
  }
}

proof fn odd_rows_only_grow(rows: [u32], column: Column, count: Int) {
  require 0 <= count <= rows.size
  claim count - top_tally(rows[..count], column) <= rows.size - top_tally(rows, column)

  if count < rows.size {
    one_more_row(rows, column, rows.size - 1)
    odd_rows_only_grow(rows[..rows.size - 1], column, count)
  }
}
