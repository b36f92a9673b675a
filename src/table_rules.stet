// The rules within one table, which are its keys and dependencies: what it means for one to hold,
// and the check that has the last word on it. The search can use any shortcut, since a rule is only
// recorded as holding once `confirm` agrees.
import ./tables { Table }

// The columns in `left` determine the column `right`. With no `right`, they're a key. Columns are
// named by their positions in the table.
pub data Rule { left: List<Int>, right: Int? }

pub spec fn code(table: Table, column: Int, row: Int) -> Int {
  if 0 <= column < table.columns.size and 0 <= row < table.columns[column].codes.size {
    table.columns[column].codes[row]
  } else {
    -1
  }
}

pub spec fn agree(table: Table, columns: [Int], a: Int, b: Int) -> Bool {
  every column in columns { code(table, column, a) == code(table, column, b) }
}

// Whether the rows a and b, taken together, break the rule.
pub spec fn clash(table: Table, left: [Int], right: Int?, a: Int, b: Int) -> Bool {
  a != b
    and agree(table, left, a, b)
    and if right is some(column) { code(table, column, a) != code(table, column, b) } else { true }
}

pub spec fn holds(table: Table, left: [Int], right: Int?) -> Bool {
  every a in 0..table.row_count {
    every b in 0..table.row_count { not clash(table, left, right, a, b) }
  }
}

// Codes only save time. A rule holds just if it holds of the text in the cells.
pub proof fn holds_of_the_cells(table: Table, left: [Int], right: Int?) {
  require every column in left { 0 <= column < table.columns.size }
  require if right is some(column) { 0 <= column < table.columns.size }
  claim holds(table, left, right) == every a in 0..table.row_count {
    every b in 0..table.row_count {
      if a != b and every column in left { has_same_text(table, column, a, b) } {
        right is some(column) and has_same_text(table, column, a, b)
      }
    }
  }
}

spec fn has_same_text(table: Table, column: Int, a: Int, b: Int) -> Bool {
  table.columns.get(column) is some(cells) and cells.text_at(a) == cells.text_at(b)
}

pub spec fn is_smaller(part: [Int], whole: [Int]) -> Bool {
  (every column in part { whole.has(column) }) and any column in whole { not part.has(column) }
}

// The rule holds for every two rows, and wouldn't with only some of its left columns.
pub spec fn is_minimal_rule(table: Table, rule: Rule) -> Bool {
  holds(table, rule.left, rule.right) and every part: List<Int> {
    if is_smaller(part, rule.left) { not holds(table, part, rule.right) }
  }
}

// Takes all the rules with one left side together, since they can share each pass over the table.
// One repeated row makes what was a key determine every other column.
pub fn confirm(table: Table, left: [Int], rights: [Int?]) -> Bool {
  claim result == every right in rights { is_minimal_rule(table, Rule { left, right }) }

  prove every right in rights {
    is_minimal_rule(table, Rule { left, right })
      == (holds(table, left, right) and every column in left { needs(table, left, right, column) })
  } by {
    dropping_one_is_enough(table, Rule { left, right })
  }

  if rights.is_empty() { return true }

  holding = check_every_row(table, left, rights)
  if not rights.all(right => holding.has(right)) { return false }
  for at, dropped in left {
    invariant every right in rights {
      every done in left[..at] { needs(table, left, right, done) }
    }

    rest = left.filter(column => column != dropped)
    if not check_every_row(table, rest, rights).is_empty() { return false }
  }

  true
}

spec fn needs(table: Table, left: [Int], right: Int?, needed: Int) -> Bool {
  not holds(table, left.filter(column => column != needed), right)
}

proof fn dropping_one_is_enough(table: Table, rule: Rule) {
  claim is_minimal_rule(table, rule)
    == (holds(table, rule.left, rule.right)
      and every column in rule.left { needs(table, rule.left, rule.right, column) })
}

// Returns the right sides for which the rule holds. Works in rounds, each of which settles most of
// the rows that are left.
pub fn check_every_row(table: Table, left: [Int], rights: [Int?]) -> List<Int?> {
  claim every right: Int? {
    result.has(right) == (rights.has(right) and holds(table, left, right))
  }

  hashes = hash_rows(table, left)
  var unbroken = copy rights, rows = List.filled_by(table.row_count, row => u32(row))
  while not rows.is_empty() {
    // Any row that breaks a rule is still in the list, so the rules hold once that's empty.
    invariant every right in unbroken { has_every_clash(table, left, right, rows) }
    invariant lacks_only_broken(unbroken, rights, table, left)

    rows = settle(table, left, edit unbroken, hashes, rows)
  }

  unbroken
}

spec fn lacks_only_broken(kept: [Int?], rights: [Int?], table: Table, left: [Int]) -> Bool {
  (every right in kept { rights.has(right) })
    and every right in rights { kept.has(right) or not holds(table, left, right) }
}

spec fn has_every_clash(table: Table, left: [Int], right: Int?, rows: [u32]) -> Bool {
  every a in 0..table.row_count {
    every b in 0..table.row_count {
      if clash(table, left, right, a, b) { rows.has(u32(a)) }
    }
  }
}

// Rows that agree land in the same slot of a hash table, and each slot has one of its rows as its
// owner. The rows that agree with their owner only have to be compared with it. Returns the others,
// which share a slot by chance, and removes from `rights` those that two rows break.
fn settle(
  table: Table,
  left: [Int],
  edit rights: List<Int?>,
  hashes: [u64],
  rows: [u32],
) -> List<u32> {
  proved require are_hashes_of(table, left, hashes)
  proved require every right in rights { has_every_clash(table, left, right, rows) }
  claim every right in rights { has_every_clash(table, left, right, result) }
  claim lacks_only_broken(rights, old rights, table, left)

  var owners = List.filled(2 * rows.size, u32(0))
  for row in rows {
    invariant every owner in owners { owner == 0 or owner < table.row_count }

    owners[slot(hashes[row], owners.size)] = row
  }

  var unsettled = List<u32>()
  for at, row in rows {
    invariant lacks_only_broken(rights, old rights, table, left)
    invariant every done in rows[..at] {
      its_owner = owners[slot(hashes[done], owners.size)]
      if agree(table, left, done, its_owner) {
        is_settled(table, left, rights, done, its_owner)
      } else {
        unsettled.has(done)
      }
    }

    owner = owners[slot(hashes[row], owners.size)]
    if row == owner { continue }
    if not rows_agree(table, left, row, owner) {
      unsettled.push(row)
      continue
    }

    rights.retain(right => {
      right is some(column)
        and table.columns[column].codes[row] == table.columns[column].codes[owner]
    })

    if rights.is_empty() { return [] }
  }

  // Two rows that clash have the same owner, and can't both be settled with it.
  prove every right in rights {
    every a in 0..table.row_count {
      every b in 0..table.row_count {
        if clash(table, left, right, a, b) { unsettled.has(u32(a)) }
      }
    }
  } by {
    prove rows.has(u32(a)) and rows.has(u32(b)) and hashes[a] == hashes[b]
    owner = owners[slot(hashes[a], owners.size)]
    prove is_settled(table, left, rights, a, owner) or unsettled.has(u32(a))
    prove if agree(table, left, b, owner) { is_settled(table, left, rights, b, owner) }
  }

  unsettled
}

spec fn is_settled(table: Table, left: [Int], rights: [Int?], row: Int, owner: Int) -> Bool {
  agree(table, left, row, owner)
    and every right in rights { not clash(table, left, right, row, owner) }
}

// The count is mixed in so that rows which share a slot are likely to part in the next round.
fn slot(hash: u64, slot_count: Size) -> u64 { mix(hash, u64(slot_count)).mul_high(u64(slot_count)) }

fn rows_agree(table: Table, columns: [Int], a: Int, b: Int) -> Bool {
  claim result == agree(table, columns, a, b)

  columns.all(column => table.columns[column].codes[a] == table.columns[column].codes[b])
}

spec fn are_hashes_of(table: Table, columns: [Int], hashes: [u64]) -> Bool {
  hashes.size == table.row_count and every a in 0..hashes.size {
    every b in 0..hashes.size {
      if agree(table, columns, a, b) { hashes[a] == hashes[b] }
    }
  }
}

fn hash_rows(table: Table, columns: [Int]) -> List<u64> {
  claim are_hashes_of(table, columns, result)

  var hashes = List.filled(table.row_count, u64(0))
  for column in columns {
    codes = table.columns[column].codes
    hashes = List.filled_by(table.row_count, row => mix(hashes[row], codes[row]))
  }

  hashes
}

fn mix(hash: u64, word: u64) -> u64 { (hash.rotate_left(32) ^ word) *% 0x9e37_79b9_7f4a_7c15 }
