// The order in which a search goes through the combinations of a table's columns.

pub spec fn is_ascending(columns: [Int]) -> Bool {
  every b in 0..columns.size {
    every a in 0..b { columns[a] < columns[b] }
  }
}

pub spec fn is_combination(columns: [Int], column_count: Int) -> Bool {
  is_ascending(columns) and every column in columns { 0 <= column < column_count }
}

pub spec fn is_within(part: [Int], whole: [Int]) -> Bool {
  every column in part { whole.has(column) }
}

// Includes none of the columns, and all of them.
pub fn subsets(columns: [Int]) -> List<List<Int>> {
  claim are_subsets(result, columns)

  var found: List<List<Int>> = [[]]
  for at, column in columns {
    spec without = found
    found.append(found.map(subset => subset + [column]))
    proof subsets_double(without, found, columns[..at + 1])
  }

  found
}

pub spec fn are_subsets(found: [[Int]], columns: [Int]) -> Bool {
  (every part in found { is_within(part, columns) }) and every part: List<Int> {
    if is_ascending(columns) and is_ascending(part) and is_within(part, columns) { found.has(part) }
  }
}

// Combinations go by size, and then in dictionary order.
pub spec fn precedes(a: [Int], b: [Int]) -> Bool {
  opaque

  claim if a.size != b.size { result == (a.size < b.size) }
  claim if a == b { not result }

  if a.size != b.size { return a.size < b.size }
  any at in 0..a.size { first_falls_below(a, b, at) }
}

spec fn first_falls_below(a: [Int], b: [Int], at: Int) -> Bool {
  0 <= at < a.size and begin_alike(a, b, at) and a[at] < b[at]
}

pub spec fn begin_alike(a: [Int], b: [Int], prefix_size: Int) -> Bool {
  a.size == b.size and prefix_size <= a.size and every at in 0..prefix_size { a[at] == b[at] }
}

// The first combination after `current` that doesn't begin with its first `prefix_size` columns.
pub fn combination_after(current: [Int], prefix_size: Int, column_count: Size) -> List<Int> {
  require 0 <= prefix_size <= current.size
  claim if is_combination(current, column_count) {
    result.size > column_count or is_combination(result, column_count)
  }

  claim if is_combination(current, column_count) {
    skips_to(current, prefix_size, column_count, result)
  }

  for at in reverse 0..prefix_size {
    tail_size = current.size - at
    if current[at] + tail_size < column_count {
      next = current[..at] + List.filled_by(tail_size, offset => current[at] + 1 + offset)
      proof if is_combination(current, column_count) {
        prove every other: List<Int> {
          if is_combination(other, column_count) {
            precedes(other, next)
              == (precedes(other, current) or begin_alike(other, current, prefix_size))
          }
        } by {
          raising_one_column(other, current, next, at, prefix_size, column_count)
        }
      }

      return next
    }
  }

  next = List.filled_by(current.size + 1, column => column)
  proof if is_combination(current, column_count) {
    prove every other: List<Int> {
      if is_combination(other, column_count) {
        precedes(other, next)
          == (precedes(other, current) or begin_alike(other, current, prefix_size))
      }
    } by {
      adding_one_column(other, current, next, prefix_size, column_count)
    }
  }

  next
}

// Going on to `next` passes just the combinations that begin as `current` does.
pub spec fn skips_to(current: [Int], prefix_size: Int, column_count: Int, next: [Int]) -> Bool {
  every other: List<Int> {
    if is_combination(other, column_count) {
      precedes(other, next)
        == (precedes(other, current) or begin_alike(other, current, prefix_size))
    }
  }
}

proof fn raising_one_column(
  other: [Int],
  current: [Int],
  next: [Int],
  at: Int,
  prefix_size: Int,
  column_count: Int,
) {
  require is_combination(other, column_count), 0 <= at < prefix_size <= current.size
  require every later in at + 1..prefix_size {
    current[later] + current.size - later >= column_count
  }

  require begin_alike(next, current, at),
    every later in at..next.size { next[later] == current[at] + 1 + later - at }
  claim precedes(other, next)
    == (precedes(other, current) or begin_alike(other, current, prefix_size))

  if other.size == current.size {
    leaves_room(other, column_count)
    decided_at_first_difference(other, current)
  }
}

proof fn adding_one_column(
  other: [Int],
  current: [Int],
  next: [Int],
  prefix_size: Int,
  column_count: Int,
) {
  require is_combination(other, column_count), 0 <= prefix_size <= current.size
  require every at in 0..prefix_size { current[at] + current.size - at >= column_count }
  require next.size == current.size + 1, every at, column in next { column == at }
  claim precedes(other, next)
    == (precedes(other, current) or begin_alike(other, current, prefix_size))

  leaves_room(other, column_count)
}

spec fn first_difference(a: [Int], b: [Int], count: Int) -> Int {
  require a.size == b.size, 0 <= count <= a.size
  claim 0 <= result <= count
    and begin_alike(a, b, result)
    and (result == count or a[result] != b[result])

  if count == 0 { return 0 }
  at = first_difference(a, b, count - 1)
  if a[at] == b[at] { count } else { at }
}

proof fn decided_at_first_difference(a: [Int], b: [Int]) {
  require a.size == b.size

  spec at = first_difference(a, b, a.size)
  claim precedes(a, b) == (at < a.size and a[at] < b[at])
}

// Each column leaves room for those before it and after it.
pub proof fn leaves_room(columns: [Int], column_count: Int) {
  require is_combination(columns, column_count)
  claim every b in 0..columns.size {
    every a in 0..=b { columns[a] + b - a <= columns[b] }
  }

  claim every at, column in columns { at <= column and column + columns.size - at <= column_count }

  if columns.last() is some(last) { leaves_room(columns[..columns.size - 1], last) }
}

pub proof fn a_part_is_smaller(part: [Int], whole: [Int]) {
  require is_ascending(part), is_ascending(whole), is_within(part, whole)
  claim part.size < whole.size or part == whole

  pigeonhole(part, column => column, whole)
  if part.size == whole.size { same_members_sorted(part, whole, (a, b) => a < b) }
}

proof fn subsets_double(without: [[Int]], found: [[Int]], columns: [Int]) {
  require not columns.is_empty()

  spec others = columns[..columns.size - 1]
  spec last = columns[columns.size - 1]

  require are_subsets(without, others), found == without + without.map(subset => subset + [last])

  claim are_subsets(found, columns)

  prove every part: List<Int> {
    if is_ascending(columns) and is_ascending(part) and is_within(part, columns) { found.has(part) }
  } by {
    if part.last() == last {
      rest = part[..part.size - 1]
      prove is_within(rest, others) and is_ascending(rest) and without.has(rest)
    }
  }
}
