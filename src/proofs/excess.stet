// Lemmas that show that counting within each group finds the fewest rows that have to go.
part of groups

// The rows of a group beyond its first, or for a dependency, those without its commonest value.
spec fn excess_of(list: [u32], table: Table, right: Int?) -> Int {
  if right is none { return list.size - 1 }
  if right is some(at) and table.columns.get(at) is some(column) {
    list.size - top_tally(list, column)
  } else {
    0
  }
}

pub spec fn excess(lists: [[u32]], table: Table, right: Int?) -> Int {
  lists.sum(list => excess_of(list, table, right))
}

// This is why a sample may disprove a rule.
pub proof fn excess_is_a_lower_bound(lists: [[u32]], table: Table, left: [Int], right: Int?) {
  require are_groups(lists, table, left)
  claim excess(lists, table, right) <= mending.fewest(table, left, right)

  prove every removed: List<Int> {
    if mending.holds_without(table, left, right, removed) {
      excess(lists, table, right) <= removed.size
    }
  } by {
    groups_lose_their_excess(lists, table, left, right, removed)
  }
}

spec fn has_row(list: [u32], row: Int) -> Bool {
  any each in list { each == row }
}

spec fn is_grouped(lists: [[u32]], row: Int) -> Bool {
  any list in lists { has_row(list, row) }
}

proof fn groups_lose_their_excess(
  lists: [[u32]],
  table: Table,
  left: [Int],
  right: Int?,
  removed: [Int],
) {
  require are_groups(lists, table, left), mending.holds_without(table, left, right, removed)
  claim excess(lists, table, right) <= removed.count(row => is_grouped(lists, row))

  if lists.last() is some(last) {
    others = lists[..lists.size - 1]
    groups_lose_their_excess(others, table, left, right, removed)
    group_loses_its_excess(last, table, left, right, removed)
    prove every row in removed {
      Int(is_grouped(lists, row)) == Int(is_grouped(others, row)) + Int(has_row(last, row))
    }
  }
}

proof fn group_loses_its_excess(
  list: [u32],
  table: Table,
  left: [Int],
  right: Int?,
  removed: [Int],
) {
  require is_group(list, table, left), mending.holds_without(table, left, right, removed)
  claim excess_of(list, table, right) <= removed.count(row => has_row(list, row))

  gone = list.filter(row => removed.has(row))
  kept = list.filter(row => not removed.has(row))
  pigeonhole(gone, row => Int(row), removed.filter(row => has_row(list, row)))
  if kept.first() is some(first) {
    if right is some(at) and table.columns.get(at) is some(column) {
      prove every row in kept {
        list.has(row) and column.code_at(row) == column.code_at(first)
      }

      pigeonhole(kept, row => row, having(list, column, column.code_at(first)))
    }

    if right is none {
      prove kept.all_distinct(row => row) and kept[kept.size - 1] == first
    }
  }
}

// The row that the others in its group are compared with: the first, or for a dependency, the first
// that has the commonest value.
pub spec fn keeper(list: [u32], table: Table, right: Int?) -> u32 {
  opaque

  claim list.is_empty() or list.has(result)

  if right is some(at) and table.columns.get(at) is some(column) {
    first_commonest(list, column)
  } else {
    list.first() else 0
  }
}

pub spec fn first_commonest(list: [u32], column: Column) -> u32 {
  list.first_where(row => tally(list, column, column.code_at(row)) == top_tally(list, column))
    else 0
}

pub spec fn clashing_in(list: [u32], table: Table, left: [Int], right: Int?) -> [Int] {
  list
    .filter(row => clash(table, left, right, row, keeper(list, table, right)))
    .map(row => Int(row))
}

pub spec fn clashing(lists: [[u32]], table: Table, left: [Int], right: Int?) -> [Int] {
  lists.flat_map(list => clashing_in(list, table, left, right))
}

// The rows that clash with their keepers are as many as the excess, and the rule holds without
// them.
pub proof fn excess_is_exact(lists: [[u32]], table: Table, left: [Int], right: Int?) {
  require are_groups(lists, table, left), are_complete(lists, table, left)

  spec removed = clashing(lists, table, left, right)
  claim excess(lists, table, right) == mending.fewest(table, left, right)
  claim removed.size == mending.fewest(table, left, right), removed.all_distinct(row => row)
  claim mending.holds_without(table, left, right, removed)
  claim every list in lists { not removed.has(keeper(list, table, right)) }

  clashing_rows(lists, table, left, right)
  prove every a in 0..table.row_count {
    every b in 0..table.row_count {
      if clash(table, left, right, a, b) { removed.has(a) or removed.has(b) }
    }
  } by {
    prove are_together(lists, u32(a), u32(b))
    if lists.first_where(list => list.has(u32(a)) and list.has(u32(b))) is some(rows) {
      clashing_rows_of_one(rows, table, left, right)
      prove clashing_in(rows, table, left, right).has(a)
        or clashing_in(rows, table, left, right).has(b)
    }
  }

  mending.no_fewer_will_do(table, left, right, removed)
  excess_is_a_lower_bound(lists, table, left, right)
}

proof fn clashing_rows(lists: [[u32]], table: Table, left: [Int], right: Int?) {
  require are_groups(lists, table, left)

  spec removed = clashing(lists, table, left, right)
  claim removed.size == excess(lists, table, right), removed.all_distinct(row => row)
  claim every row in removed { is_grouped(lists, row) }
  claim every list in lists { not removed.has(keeper(list, table, right)) }

  if lists.last() is some(last) {
    others = lists[..lists.size - 1]
    clashing_rows(others, table, left, right)
    clashing_rows_of_one(last, table, left, right)
    prove removed == clashing(others, table, left, right) + clashing_in(last, table, left, right)
    prove every row in last { not is_grouped(others, row) }
  }
}

proof fn clashing_rows_of_one(list: [u32], table: Table, left: [Int], right: Int?) {
  require is_group(list, table, left)

  spec removed = clashing_in(list, table, left, right)
  spec kept = keeper(list, table, right)
  claim removed.size == excess_of(list, table, right), removed.all_distinct(row => row)
  claim every row in removed { has_row(list, row) and row != kept }
  claim every row in list { removed.has(row) or not clash(table, left, right, row, kept) }

  unfold keeper(list, table, right)
  if right is some(at) and table.columns.get(at) is some(column) {
    unfold having(list, column, column.code_at(kept))
    prove every row in list {
      clash(table, left, right, row, kept) == (column.code_at(row) != column.code_at(kept))
    }

    prove removed.size == list.size - tally(list, column, column.code_at(kept))
  }

  if right is none {
    prove every row in list[1..] { clash(table, left, right, row, kept) }
    prove list == [kept] + list[1..]
  }
}
