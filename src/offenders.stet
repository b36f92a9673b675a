// Finds the rows that break a key or a dependency, for a report's near misses and for `check`. A
// profile only saves how many there are.
import ./groups { Groups, Scratch }
import ./mending
import ./table_rules { Rule }
import ./tables { Column, Table }

// `row` breaks a rule together with `kept`, which isn't an offender itself.
pub data Offender { row: Int, kept: Int }

// The fewest rows that have to go for the rule to hold, in order. Of the rows that repeat a key,
// the first is kept. For a dependency, it's those with the commonest value, or the earliest on a
// tie.
pub fn of_rule(table: Table, rule: Rule) -> List<Offender> {
  spec rows = result.map(offender => offender.row)

  // Each offender breaks the rule together with a row that stays, and the rule holds without them.
  claim every offender in result {
    is_offense(table, rule, offender) and not rows.has(offender.kept)
  }

  claim mending.holds_without(table, rule.left, rule.right, rows)
  claim result.size == mending.fewest(table, rule.left, rule.right)
  claim if rule.right is none {
    every offender in result { offender.kept < offender.row }
  }

  claim every at in 1..result.size { result[at - 1].row < result[at].row }

  var scratch = Scratch(table), offenders = List<Offender>()
  all_rows = Groups.of_all(table.row_count)
  agreeing = all_rows.split_by_all(table, rule.left, edit scratch)
  spec lists = agreeing.lists()
  proof {
    groups.splitting_groups(all_rows.lists(), table, [], rule.left, rule.left)
    groups.splitting_keeps_order(all_rows.lists(), table, rule.left)
    groups.excess_is_exact(lists, table, rule.left, rule.right)
  }

  for index in 0..agreeing.count() {
    invariant offenders.map(each => each.row)
      == groups.clashing(lists[..index], table, rule.left, rule.right)
    invariant every each in offenders {
      is_offense(table, rule, each)
        and not groups.clashing(lists, table, rule.left, rule.right).has(each.kept)
    }

    invariant if rule.right is none {
      every each in offenders { each.kept < each.row }
    }

    offenders.append(in_group(agreeing.group(index), table, rule))
  }

  in_order(offenders)
}

// The rows that have a value in each of the columns, and the same values as an earlier row.
pub spec fn repeats_where_present(table: Table, columns: [Int]) -> [Int] {
  opaque
  range_list(0, table.row_count)
    .filter(row => is_repeat(table, columns, row))
    .filter(row => table.is_present(columns, row))
}

spec fn is_repeat(table: Table, columns: [Int], row: Int) -> Bool {
  any earlier in 0..row { table_rules.agree(table, columns, earlier, row) }
}

// Rows that agree lack the same values, so leaving out those that lack any changes nothing for the
// others.
pub fn of_key_where_present(table: Table, columns: [Int]) -> List<Offender> {
  claim result.map(offender => offender.row) == repeats_where_present(table, columns)

  repeats = of_rule(table, Rule { left: columns, right: none })
  spec rows = repeats.map(each => each.row)
  proof repeats_in_order(rows, table, columns)
  repeats.filter(offender => table.has_values(columns, offender.row))
}

proof fn repeats_in_order(rows: [Int], table: Table, columns: [Int]) {
  require rows.strictly_sorted((a, b) => a < b), every row in rows { 0 <= row < table.row_count }
  require every row in 0..table.row_count { rows.has(row) == is_repeat(table, columns, row) }
  claim rows.filter(row => table.is_present(columns, row)) == repeats_where_present(table, columns)

  all_rows = range_list(0, table.row_count)
  prove every row in rows { all_rows[row] == row }
  same_members_sorted(rows, all_rows.filter(row => is_repeat(table, columns, row)), (a, b) => a < b)
}

spec fn is_offense(table: Table, rule: Rule, offender: Offender) -> Bool {
  0 <= offender.row < table.row_count
    and 0 <= offender.kept < table.row_count
    and table_rules.clash(table, rule.left, rule.right, offender.row, offender.kept)
}

fn in_order(offenders: [Offender]) -> List<Offender> {
  spec rows = offenders.map(each => each.row)
  proved require rows.all_distinct(row => row)
  claim result.size == offenders.size and every each in result { offenders.has(each) }
  claim every row: Int { result.map(each => each.row).has(row) == rows.has(row) }
  claim every at in 1..result.size { result[at - 1].row < result[at].row }

  offenders.sorted_by(offender => offender.row)
}

fn in_group(group: [u32], table: Table, rule: Rule) -> List<Offender> {
  proved require groups.is_group(group, table, rule.left)
  spec keeper = groups.keeper(group, table, rule.right)
  claim result.map(each => each.row) == groups.clashing_in(group, table, rule.left, rule.right)
  claim every each in result { is_offense(table, rule, each) and each.kept == keeper }
  claim if rule.right is none and groups.is_in_order(group) {
    every each in result { each.kept < each.row }
  }

  proof unfold groups.keeper(group, table, rule.right)
  kept = if rule.right is some(right) {
    first_with_commonest_code(group, table.columns[right])
  } else {
    group[0]
  }

  rows = if rule.right is some(right) {
    codes = table.columns[right].codes
    group.filter(row => codes[row] != codes[kept])
  } else {
    group.filter(row => row != kept)
  }

  prove rows == group.filter(row => table_rules.clash(table, rule.left, rule.right, row, keeper))
  rows.map(row => Offender { row, kept })
}

fn first_with_commonest_code(group: [u32], column: Column) -> u32 {
  claim result == groups.first_commonest(group, column)

  codes = column.codes
  var counts = Map<u32, Int>(), best = 0
  for at, row in group {
    invariant every code: u32 {
      (counts.get(code) else 0) == groups.tally(group[..at], column, code)
    }

    counts.increment(codes[row])
  }

  for at, row in group {
    invariant 0 <= best <= at, best == 0 or best < at
    invariant every earlier in 0..at {
      groups.tally(group, column, column.code_at(group[earlier])) + Int(earlier < best)
        <= groups.tally(group, column, column.code_at(group[best]))
    }

    if counts[codes[row]] > counts[codes[group[best]]] { best = at }
  }

  group[best]
}
