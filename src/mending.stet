// Defines how many rows break a rule, for the claims about near misses. None of this runs.
import ./table_rules { clash }
import ./tables { Table }
import ./tolerance { Tolerance, share }

// The rule holds for every two of the other rows.
pub spec fn holds_without(table: Table, left: [Int], right: Int?, removed: [Int]) -> Bool {
  every a in 0..table.row_count {
    every b in 0..table.row_count {
      if clash(table, left, right, a, b) { removed.has(a) or removed.has(b) }
    }
  }
}

spec fn can_mend(table: Table, left: [Int], right: Int?, count: Int) -> Bool {
  opaque
  any removed: List<Int> {
    removed.size == count and holds_without(table, left, right, removed)
  }
}

// The fewest rows that would have to go for the rule to hold.
pub spec fn fewest(table: Table, left: [Int], right: Int?) -> Int {
  opaque

  claim 0 <= result <= table.row_count

  range_list(0, table.row_count).find_where(count => can_mend(table, left, right, count))
    else table.row_count
}

// The rule holds, or is within the tolerance of holding. All the rows test a key, and those that
// repeat another's left side test a dependency.
pub spec fn is_close(table: Table, tolerance: Tolerance, left: [Int], right: Int?) -> Bool {
  tested_rows = if right is none { table.row_count } else { fewest(table, left, none) }
  fewest(table, left, right) <= share(tolerance, tested_rows)
}

pub proof fn no_fewer_will_do(table: Table, left: [Int], right: Int?, removed: [Int]) {
  require holds_without(table, left, right, removed)
  require every row in removed { Int.min_value() <= row <= Int.max_value() }
  claim fewest(table, left, right) <= removed.size

  if removed.size < table.row_count {
    prove range_list(0, table.row_count)[removed.size] == removed.size
  }
}

pub proof fn that_many_will_do(table: Table, left: [Int], right: Int?) {
  claim any removed: List<Int> {
    removed.size == fewest(table, left, right) and holds_without(table, left, right, removed)
  }
}

pub proof fn none_if_it_holds(table: Table, left: [Int], right: Int?) {
  claim (fewest(table, left, right) == 0) == table_rules.holds(table, left, right)
}

// Any two rows that agree in `fine` agree in `coarse`.
pub spec fn refines(table: Table, fine: [Int], coarse: [Int]) -> Bool {
  every a in 0..table.row_count {
    every b in 0..table.row_count {
      if table_rules.agree(table, fine, a, b) { table_rules.agree(table, coarse, a, b) }
    }
  }
}

pub proof fn no_more_when_refined(table: Table, fine: [Int], coarse: [Int], right: Int?) {
  require refines(table, fine, coarse)
  claim fewest(table, fine, right) <= fewest(table, coarse, right)

  // The rows that mend the coarse rule mend the fine one too.
  that_many_will_do(table, coarse, right)
  prove every removed: List<Int> {
    if holds_without(table, coarse, right, removed) { fewest(table, fine, right) <= removed.size }
  } by {
    no_fewer_will_do(table, fine, right, removed)
  }
}
