// What it means for a key or a dependency to hold, and the check that has the last word on it. The
// search can use any shortcut, since a rule is only recorded as holding once `confirm` agrees.
import ./tables { Table }

// The columns in `left` determine the column `right`. With no `right`, they're a key. Columns are
// named by their positions in the table.
pub data Rule { left: List<Int>, right: Int? }

pub spec fn code(table: Table, column: Int, row: Int) -> Int {
  if 0 <= column < table.columns.size and 0 <= row < table.columns[column].codes.size {
    table.columns[column].codes[row]
  } else {
    -1
  }
}

pub spec fn agree(table: Table, columns: [Int], a: Int, b: Int) -> Bool {
  every column in columns { code(table, column, a) == code(table, column, b) }
}

// Whether the rows a and b, taken together, break the rule.
pub spec fn clash(table: Table, left: [Int], right: Int?, a: Int, b: Int) -> Bool {
  a != b
    and agree(table, left, a, b)
    and if right is some(column) { code(table, column, a) != code(table, column, b) } else { true }
}

pub spec fn holds(table: Table, left: [Int], right: Int?) -> Bool {
  every a in 0..table.row_count {
    every b in 0..table.row_count { not clash(table, left, right, a, b) }
  }
}

// Codes only save time. A rule holds just if it holds of the text in the cells.
pub proof fn holds_of_the_cells(table: Table, left: [Int], right: Int?) {
  require every column in left { 0 <= column < table.columns.size }
  require if right is some(column) { 0 <= column < table.columns.size }
  claim holds(table, left, right) == every a in 0..table.row_count {
    every b in 0..table.row_count {
      if a != b and every column in left { has_same_text(table, column, a, b) } {
        right is some(column) and has_same_text(table, column, a, b)
      }
    }
  }
}

spec fn has_same_text(table: Table, column: Int, a: Int, b: Int) -> Bool {
  table.columns.get(column) is some(cells) and cells.text_at(a) == cells.text_at(b)
}

pub spec fn is_smaller(part: [Int], whole: [Int]) -> Bool {
  (every column in part { whole.has(column) }) and any column in whole { not part.has(column) }
}

// The rule holds for every two rows, and wouldn't with only some of its left columns.
pub spec fn is_minimal_rule(table: Table, rule: Rule) -> Bool {
  holds(table, rule.left, rule.right) and every part: List<Int> {
    if is_smaller(part, rule.left) { not holds(table, part, rule.right) }
  }
}

pub fn confirm(table: Table, rule: Rule) -> Bool {
  claim result == is_minimal_rule(table, rule)

  if not check_every_row(table, rule.left, rule.right) { return false }
  for dropped in rule.left {
    rest = rule.left.filter(column => column != dropped)
    if check_every_row(table, rest, rule.right) { return false }
  }

  true
}

// Works in rounds, each of which settles most of the rows that are left.
pub fn check_every_row(table: Table, left: [Int], right: Int?) -> Bool {
  claim result == holds(table, left, right)

  hashes = hash_rows(table, left)
  var rows = List.filled_by(table.row_count, row => u32(row))
  while not rows.is_empty() {
    // Any row that breaks the rule is still in the list, so the rule holds once that's empty.
    invariant has_every_clash(table, left, right, rows)

    rows = settle(table, left, right, hashes, rows) else return false
  }

  true
}

spec fn has_every_clash(table: Table, left: [Int], right: Int?, rows: [u32]) -> Bool {
  every a in 0..table.row_count {
    every b in 0..table.row_count {
      if clash(table, left, right, a, b) { rows.has(u32(a)) }
    }
  }
}

// Rows that agree land in the same slot of a hash table, and each slot has one of its rows as its
// owner. The rows that agree with their owner only have to be compared with it. Returns the others,
// which share a slot by chance, or none if two rows break the rule.
fn settle(table: Table, left: [Int], right: Int?, hashes: [u64], rows: [u32]) -> List<u32>? {
  proved require are_hashes_of(table, left, hashes), has_every_clash(table, left, right, rows)
  claim if result is some(rest) {
    has_every_clash(table, left, right, rest)
  } else {
    not holds(table, left, right)
  }

  var owners = List.filled(2 * rows.size, u32(0))
  for row in rows {
    invariant every owner in owners { owner == 0 or owner < table.row_count }

    owners[slot(hashes[row], owners.size)] = row
  }

  var unsettled = List<u32>()
  for at, row in rows {
    invariant every done in rows[..at] {
      is_settled(table, left, right, done, owners[slot(hashes[done], owners.size)])
        or unsettled.has(done)
    }

    owner = owners[slot(hashes[row], owners.size)]
    if row == owner { continue }
    if not rows_agree(table, left, row, owner) {
      unsettled.push(row)
      continue
    }

    if right is some(column) and rows_agree(table, [column], row, owner) { continue }
    return none
  }

  unsettled
}

spec fn is_settled(table: Table, left: [Int], right: Int?, row: Int, owner: Int) -> Bool {
  agree(table, left, row, owner) and not clash(table, left, right, row, owner)
}

// The count is mixed in so that rows which share a slot are likely to part in the next round.
fn slot(hash: u64, slot_count: Size) -> u64 { mix(hash, u64(slot_count)).mul_high(u64(slot_count)) }

fn rows_agree(table: Table, columns: [Int], a: Int, b: Int) -> Bool {
  claim result == agree(table, columns, a, b)

  columns.all(column => table.columns[column].codes[a] == table.columns[column].codes[b])
}

spec fn are_hashes_of(table: Table, columns: [Int], hashes: [u64]) -> Bool {
  hashes.size == table.row_count and every a in 0..hashes.size {
    every b in 0..hashes.size {
      if agree(table, columns, a, b) { hashes[a] == hashes[b] }
    }
  }
}

fn hash_rows(table: Table, columns: [Int]) -> List<u64> {
  claim are_hashes_of(table, columns, result)

  var hashes = List.filled(table.row_count, u64(0))
  for column in columns {
    codes = table.columns[column].codes
    hashes = List.filled_by(table.row_count, row => mix(hashes[row], codes[row]))
  }

  hashes
}

fn mix(hash: u64, word: u64) -> u64 { (hash.rotate_left(32) ^ word) *% 0x9e37_79b9_7f4a_7c15 }
