// Lemmas that show that splitting by some columns groups just the rows that agree in them.
part of groups

pub proof fn all_rows_agree(lists: [[u32]], table: Table) {
  require is_all_rows(lists, table.row_count)
  claim are_groups(lists, table, []), are_complete(lists, table, [])
}

// Splitting the groups for `done` by `rest` gives the groups for all of those columns, `left`.
pub proof fn splitting_groups(lists: [[u32]], table: Table, done: [Int], rest: [Int], left: [Int]) {
  require are_groups(lists, table, done), has_same_columns(left, done + rest)

  spec parts = split_lists(lists, table, rest)

  decreases rest.size

  claim are_groups(parts, table, left)
  claim if are_complete(lists, table, done) { are_complete(parts, table, left) }

  if rest.last() is some(last) {
    others = rest[..rest.size - 1]
    splitting_groups(lists, table, done, others, done + others)
    prove adds_column(table, done + others, last, left)
    if 0 <= last < table.columns.size {
      splitting_once(split_lists(lists, table, others), table, done + others, last, left)
    }
  }
}

pub spec fn is_in_order(list: [u32]) -> Bool {
  opaque
  list.strictly_sorted((a, b) => a < b)
}

pub proof fn splitting_keeps_order(lists: [[u32]], table: Table, columns: [Int]) {
  require every list in lists { is_in_order(list) }
  claim every part in split_lists(lists, table, columns) { is_in_order(part) }

  if columns.last() is some(last) {
    others = columns[..columns.size - 1]
    splitting_keeps_order(lists, table, others)
    if table.columns.get(last) is some(column) {
      parts_keep_order(split_lists(lists, table, others), column)
    }
  }
}

proof fn parts_keep_order(lists: [[u32]], column: Column) {
  require every list in lists { is_in_order(list) }
  claim every part in lists.flat_map(list => parts_of(list, column)) { is_in_order(part) }

  prove every list in lists {
    every code: Int { is_in_order(having(list, column, code)) }
  }
}

pub spec fn has_same_columns(a: [Int], b: [Int]) -> Bool {
  (every column in a { b.has(column) }) and every column in b { a.has(column) }
}

spec fn adds_column(table: Table, done: [Int], added: Int, left: [Int]) -> Bool {
  every a in 0..table.row_count {
    every b in 0..table.row_count {
      agree(table, left, a, b)
        == (agree(table, done, a, b)
          and table_rules.code(table, added, a) == table_rules.code(table, added, b))
    }
  }
}

proof fn splitting_once(lists: [[u32]], table: Table, done: [Int], added: Int, left: [Int]) {
  require 0 <= added < table.columns.size
  require are_groups(lists, table, done), adds_column(table, done, added, left)

  spec column = table.columns[added]
  spec parts = lists.flat_map(list => parts_of(list, column))
  claim are_groups(parts, table, left)
  claim if are_complete(lists, table, done) { are_complete(parts, table, left) }

  parts_are_groups(lists, table, done, added, left)
  prove every a in 0..table.row_count {
    every b in 0..table.row_count {
      if a != b and agree(table, left, a, b) and are_together(lists, u32(a), u32(b)) {
        are_together(parts, u32(a), u32(b))
      }
    }
  } by {
    rows_stay_together(lists, column, u32(a), u32(b))
  }
}

proof fn rows_stay_together(lists: [[u32]], column: Column, a: u32, b: u32) {
  require a != b, column.code_at(a) == column.code_at(b), are_together(lists, a, b)
  claim are_together(lists.flat_map(list => parts_of(list, column)), a, b)

  if lists.first_where(list => list.has(a) and list.has(b)) is some(rows) {
    code = column.code_at(a)
    part = having(rows, column, code)
    prove part.has(a) and part.has(b) and part.size > 1
    prove parts_of(rows, column).has(part)
  }
}

spec fn is_within(part: [u32], list: [u32]) -> Bool {
  every row in part { list.has(row) }
}

proof fn parts_are_groups(lists: [[u32]], table: Table, done: [Int], added: Int, left: [Int]) {
  require 0 <= added < table.columns.size
  require are_groups(lists, table, done), adds_column(table, done, added, left)

  spec column = table.columns[added]
  spec parts = lists.flat_map(list => parts_of(list, column))
  claim are_groups(parts, table, left)
  claim every part in parts {
    any list in lists { is_within(part, list) }
  }

  if lists.last() is some(last) {
    others = lists[..lists.size - 1]
    parts_are_groups(others, table, done, added, left)
    parts_of_one_group(last, table, done, added, left)
    earlier = others.flat_map(list => parts_of(list, column))
    prove every part in earlier {
      every later in parts_of(last, column) { are_apart(part, later, table, left) }
    }
  }
}

proof fn parts_of_one_group(rows: [u32], table: Table, done: [Int], added: Int, left: [Int]) {
  require 0 <= added < table.columns.size
  require is_group(rows, table, done), adds_column(table, done, added, left)

  spec column = table.columns[added]
  claim are_groups(parts_of(rows, column), table, left)
  claim every part in parts_of(rows, column) { is_within(part, rows) }

  prove every code in repeated_codes(rows, column, rows.size) {
    part = having(rows, column, code)
    is_within(part, rows)
      and is_group(part, table, left)
      and every row in part { table_rules.code(table, added, row) == code }
  } by {
    unfold having(rows, column, code)
  }
}
