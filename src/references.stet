// Finds the columns whose values all appear in another column, by merging sorted value lists.
//
// A value that the target lacks is a stray, and a row that has one is unmatched. A profile only
// counts those rows. column_matching.stet and row_matching.stet find them.
import ./table_file { TableFile, Versions, reads_agree }
import ./tables { Column, Table }
import ./tolerance { Tolerance, allowance, share }

// The values of `column` are found in `target_column` of some table, apart from the offending rows.
pub data Reference { column: Int, target_column: Int, offender_count: Size }

// A column that others may refer to.
pub type Target { column: Int, values: List<Text> }
  claim tables.is_ascending(@values)

// The rows of `column` that have a value which no row of `target` has.
pub spec fn unmatched_rows(column: Column, target: Column) -> [Int] {
  opaque
  range_list(0, column.codes.size)
    .filter(row => column.text_at(row) is some(value) and not target.has_cell(value))
}

// Its values are all different, or are within the tolerance of that.
spec fn is_target(column: Column, tolerance: Tolerance) -> Bool {
  not column.values.is_empty()
    and column.present_count() - column.values.size <= share(tolerance, column.present_count())
}

// The reference holds, or is a near miss.
spec fn refers_to(column: Column, target: Column, tolerance: Tolerance) -> Bool {
  not column.values.is_empty()
    and is_target(target, tolerance)
    and unmatched_rows(column, target).size <= share(tolerance, column.present_count())
}

// The reference names two columns, and has the exact number of rows that break it.
pub spec fn Reference.is_exact(self, from: Table, to: Table) -> Bool {
  0 <= @column < from.columns.size
    and 0 <= @target_column < to.columns.size
    and @offender_count == unmatched_rows(from.columns[@column], to.columns[@target_column]).size
}

// `found` has every reference from one table to the other that holds or nearly holds, and no
// others.
pub spec fn are_the_references(
  found: [Reference],
  from: Table,
  to: Table,
  is_same_table: Bool,
  tolerance: Tolerance,
) -> Bool {
  opaque
  (every reference in found { reference.is_exact(from, to) })
    and every column in 0..from.columns.size {
      every target in 0..to.columns.size {
        links(found, column, target)
          == (refers_to(from.columns[column], to.columns[target], tolerance)
            and not (is_same_table and column == target))
      }
    }
}

spec fn links(found: [Reference], column: Int, target: Int) -> Bool {
  any reference in found {
    reference.column == column and reference.target_column == target
  }
}

// `targets` has the values of each of the columns that may be referred to, and no others.
pub spec fn are_the_targets(targets: [Target], columns: [Column], tolerance: Tolerance) -> Bool {
  are_right = every target in targets {
    columns.get(target.column) is some(column)
      and target.values == column.values
      and is_target(column, tolerance)
  }

  are_right and every at, column in columns {
    if is_target(column, tolerance) {
      any target in targets { target.column == at }
    }
  }
}

// Whoever declares a reference that holds as a foreign key will have no row refused.
pub proof fn every_row_has_a_match(reference: Reference, from: Table, to: Table) {
  require reference.is_exact(from, to), reference.offender_count == 0

  spec column = from.columns[reference.column]
  spec target = to.columns[reference.target_column]
  claim every row in 0..from.row_count {
    column.text_at(row) is none
      or any other in 0..to.row_count { target.text_at(other) == column.text_at(row) }
  }
}

// The rows of a column that have a value which an earlier row has too.
pub fn repeat_count(file: TableFile, column: Int) -> Size {
  summary = file.summary(column)
  file.row_count() - summary.missing_count - summary.value_count
}

// Reads only the columns whose values are all different, or nearly so. Otherwise, one repeated id
// would hide every reference to its table.
pub fn read_targets(file: TableFile, tolerance: Tolerance) -> List<Target> {
  claim every versions: Versions {
    if succeeds and file.is_in(versions) and reads_agree(versions) {
      are_the_targets(result, versions[file.fingerprint].columns, tolerance)
    }
  }

  var targets = List<Target>()
  for column, summary in file.summaries() {
    invariant every versions: Versions {
      if file.is_in(versions) and reads_agree(versions) {
        are_the_targets(targets, versions[file.fingerprint].columns[..column], tolerance)
      }
    }

    limit = allowance(tolerance, file.row_count() - summary.missing_count)
    if summary.value_count > 0 and repeat_count(file, column) <= limit {
      cells = file.read_column(column)
      targets.push(Target { column, values: cells.values })
    }
  }

  targets
}

type Uses = u32 where it >= 1

// How many rows have each of a column's values, and how many may be offenders in a near miss.
pub type Source { uses: List<Uses>, limit: Size }

spec fn uses_of(codes: [u32], code: Int) -> Int { codes.count(each => each == code) }

spec fn Source.counts(self, column: Column) -> Bool {
  @uses.size == column.values.size
    and every at, uses in @uses { uses == uses_of(column.codes, at + 1) }
}

pub spec fn are_the_sources(sources: [Source], table: Table, tolerance: Tolerance) -> Bool {
  sources.size == table.columns.size and every at, column in table.columns {
    sources[at].counts(column) and sources[at].limit == share(tolerance, column.present_count())
  }
}

pub fn Source.new(column: Column, tolerance: Tolerance) -> Source {
  claim result.counts(column), result.limit == share(tolerance, column.present_count())

  var counts = List.filled(column.code_count(), u32(0))
  for row, code in column.codes {
    invariant every at, count in counts { count == uses_of(column.codes[..row], at) }

    counts[code] += 1
  }

  Source {
    uses: counts[1..].map(count => Uses(count)),
    limit: allowance(tolerance, column.codes.size - counts[tables.missing]),
  }
}

// The references that hold or nearly hold from `table`, which has a Source for each column, to the
// targets of one table.
pub fn find(
  table: Table,
  sources: [Source],
  targets: [Target],
  is_same_table: Bool,
) -> List<Reference> {
  claim every to: Table {
    every tolerance: Tolerance {
      if are_the_sources(sources, table, tolerance)
          and are_the_targets(targets, to.columns, tolerance) {
        are_the_references(result, table, to, is_same_table, tolerance)
      }
    }
  }

  var references = List<Reference>()
  for column, source in sources {
    if table.columns[column].values.is_empty() { continue }
    for at, target in targets {
      invariant every found in references {
        is_counted(found, table, sources, targets, is_same_table)
      }

      invariant every done in 0..column {
        every each in targets {
          is_settled(references, table, sources, done, each, is_same_table)
        }
      }

      invariant every each in targets[..at] {
        is_settled(references, table, sources, column, each, is_same_table)
      }

      if is_same_table and target.column == column { continue }
      offender_count = count_offenders(table.columns[column], source, target.values) else continue
      references.push(Reference { column, target_column: target.column, offender_count })
    }
  }

  references
}

spec fn is_counted(
  found: Reference,
  table: Table,
  sources: [Source],
  targets: [Target],
  is_same_table: Bool,
) -> Bool {
  table.columns.get(found.column) is some(column)
    and sources.get(found.column) is some(source)
    and not column.values.is_empty()
    and not (is_same_table and found.column == found.target_column)
    and found.offender_count <= source.limit
    and any target in targets {
      target.column == found.target_column
        and if source.counts(column) {
          found.offender_count == unmatched_count(column, target.values)
        }
    }
}

spec fn is_settled(
  found: [Reference],
  table: Table,
  sources: [Source],
  at: Int,
  target: Target,
  is_same_table: Bool,
) -> Bool {
  if table.columns.get(at) is some(column)
      and sources.get(at) is some(source)
      and source.counts(column) {
    links(found, at, target.column)
      or column.values.is_empty()
      or is_same_table and at == target.column
      or unmatched_count(column, target.values) > source.limit
  }
}

pub spec fn is_stray_code(column: Column, targets: [Text], code: Int) -> Bool {
  1 <= code <= column.values.size and not targets.has(column.values[code - 1])
}

spec fn unmatched_count(column: Column, targets: [Text]) -> Int {
  opaque
  column.codes.count(code => is_stray_code(column, targets, code))
}

// Comparing the lists of values finds the same rows as comparing every cell with every cell.
pub proof fn unmatched_rows_by_code(column: Column, target: Column) {
  about unmatched_rows(column, target)
  spec rows = range_list(0, column.codes.size)
  claim unmatched_rows(column, target)
    == rows.filter(row => is_stray_code(column, target.values, column.codes[row]))
  claim unmatched_rows(column, target).size == unmatched_count(column, target.values)

  tables.values_are_the_cells(target)
}

// Returns none if there are too many for a near miss.
fn count_offenders(column: Column, source: Source, targets: [Text]) -> Size? {
  proved require tables.is_ascending(targets)
  claim if result is some(count) { count <= source.limit }
  claim if source.counts(column) {
    if result is some(count) {
      count == unmatched_count(column, targets)
    } else {
      unmatched_count(column, targets) > source.limit
    }
  }

  proof enough_strays(column, targets)
  proof if source.counts(column) { strays_add_up(column, source, targets) }

  // If the target has too few values, there's no need to look at them.
  if column.values.size - targets.size > source.limit { return none }

  strays = try find_stray_values(column.values, targets, source.limit)
  count = strays.sum(at => Int(source.uses[at]))
  if count <= source.limit { count } else { none }
}

pub spec fn stray_positions(values: [Text], targets: [Text]) -> [Int] {
  range_list(0, values.size).filter(at => not targets.has(values[at]))
}

proof fn enough_strays(column: Column, targets: [Text]) {
  claim stray_positions(column.values, targets).size >= column.values.size - targets.size

  tables.values_ascend(column)
  matched = range_list(0, column.values.size).filter(at => targets.has(column.values[at]))
  pigeonhole(matched, at => column.values[at], targets)
}

proof fn strays_add_up(column: Column, source: Source, targets: [Text]) {
  require source.counts(column)

  spec strays = stray_positions(column.values, targets)
  claim unmatched_count(column, targets) == strays.sum(at => Int(source.uses[at]))
  claim unmatched_count(column, targets) >= strays.size

  uses_add_up(column.codes, strays)
  prove every code in column.codes {
    strays.has(code - 1) == is_stray_code(column, targets, code)
  } by {
    if code > 0 {
      prove range_list(0, column.values.size)[code - 1] == code - 1
    }
  }

  unfold unmatched_count(column, targets)
}

proof fn uses_add_up(codes: [u32], positions: [Int]) {
  require positions.all_distinct(at => at)
  claim positions.sum(at => uses_of(codes, at + 1)) == codes.count(code => positions.has(code - 1))

  if not positions.is_empty() { uses_add_up(codes, positions[..positions.size - 1]) }
}

// Merges two sorted lists, and returns the positions of the values that aren't among the targets.
// Stops and returns none as soon as there are more than `limit`.
pub fn find_stray_values(values: [Text], targets: [Text], limit: Size) -> List<Size>? {
  proved require tables.is_ascending(values), tables.is_ascending(targets)
  claim if result is some(strays) {
    strays == stray_positions(values, targets)
  } else {
    stray_positions(values, targets).size > limit
  }

  var strays = List<Size>(), next = 0
  for at, value in values {
    invariant 0 <= next <= targets.size
    invariant strays == range_list(0, at).filter(each => not targets.has(values[each]))
    invariant at == values.size or every passed in targets[..next] { passed < values[at] }

    next += count_below(targets[next..], value)
    prove every passed in targets[..next] { passed < value }
    prove targets.has(value) == (next < targets.size and targets[next] == value)
    if next < targets.size and targets[next] == value {
      next += 1
    } else if strays.size < limit {
      strays.push(at)
    } else {
      return none
    }
  }

  strays
}

// Looks ahead in doubling strides, so that merging a short list with a long one doesn't take as
// long as reading the long one.
pub fn count_below(sorted: [Text], value: Str) -> Size {
  proved require tables.is_ascending(sorted)
  claim result <= sorted.size and every at, each in sorted { (each < value) == (at < result) }

  var low = 0, high = 0
  while high < sorted.size and sorted[high] < value {
    invariant 0 <= low <= high, low <= sorted.size, low == 0 or sorted[low - 1] < value

    (low, high) = (high + 1, 2 * high + 1)
  }

  low + sorted[low..min(high, sorted.size)].partition_point(each => each < value)
}
