// Finds the rows that keep a near miss from holding. A profile only saves how many there are.
import ./groups { Groups, Scratch }
import ./references
import ./rules { Rule }
import ./tables { Column, Table }

// `row` breaks a rule together with `kept`, which isn't an offender itself.
pub data Offender { row: Int, kept: Int }

// The fewest rows that have to go for the rule to hold, in order. Of the rows that repeat a key,
// the first is kept. For a dependency, it's those with the commonest value, or the earliest on a
// tie.
pub fn of_rule(table: Table, rule: Rule) -> List<Offender> {
  var scratch = Scratch(table), offenders = List<Offender>()
  groups = Groups.of_all(table.row_count).split_by_all(table, rule.left, edit scratch)
  for index in 0..groups.count() {
    group = groups.group(index)
    right = rule.right else {
      for row in group[1..] { offenders.push(Offender { row, kept: group[0] }) }
      continue
    }

    codes = table.columns[right].codes
    kept = first_with_commonest_code(group, codes)
    for row in group {
      if codes[row] != codes[kept] { offenders.push(Offender { row, kept }) }
    }
  }

  offenders.sorted_by(offender => offender.row)
}

fn first_with_commonest_code(group: [u32], codes: [u32]) -> Int {
  var counts = Map<u32, Int>(), best = group[0]
  for row in group { counts.increment(codes[row]) }
  for row in group {
    if counts[codes[row]] > counts[codes[best]] { best = row }
  }

  best
}

// The rows whose value in `column` isn't in `target`, in order.
pub fn of_reference(column: Column, target: Column) -> List<Int> {
  claim result == references.stray_rows(column, target)

  proof {
    tables.values_ascend(column)
    tables.values_ascend(target)
    references.strays_by_code(column, target)
  }

  strays = references.find_strays(column.values, target.values, limit: column.values.size)
    else panic("there can't be more strays than values")

  var is_stray = List.filled(column.code_count(), false), rows = List<Int>()
  for done, at in strays {
    invariant is_stray.size == column.values.size + 1
    invariant every code, is_marked in is_stray {
      is_marked == any each in strays[..done] { each + 1 == code }
    }

    is_stray[at + 1] = true
  }

  prove every code, is_marked in is_stray {
    is_marked == references.is_stray_code(column, target.values, code)
  } by {
    if code > 0 {
      prove range_list(0, column.values.size)[code - 1] == code - 1
    }
  }

  for row, code in column.codes {
    invariant rows == range_list(0, row)
      .filter(each => references.is_stray_code(column, target.values, column.codes[each]))

    if is_stray[code] { rows.push(row) }
  }

  rows
}
