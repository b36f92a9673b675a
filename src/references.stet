// Finds the columns whose values all appear in another column, by merging sorted value lists.
import ./table_file { TableFile }
import ./tables { Column, Table }
import ./tolerance { Tolerance, allowance }

// The values of `column` are found in `target_column` of some table, apart from the offending rows.
pub data Reference { column: Int, target_column: Int, offender_count: Size }

// A column that others may refer to.
pub data Target { column: Int, values: List<Text> }

// The rows of a column that have a value which an earlier row has too.
pub fn repeat_count(file: TableFile, column: Int) -> Size {
  summary = file.summary(column)
  file.row_count() - summary.missing_count - summary.value_count
}

// Reads only the columns whose values are all different, or nearly so. Otherwise, one repeated id
// would hide every reference to its table.
pub fn read_targets(file: TableFile, tolerance: Tolerance) -> List<Target> {
  var targets = List<Target>()
  for column, summary in file.summaries() {
    limit = allowance(tolerance, file.row_count() - summary.missing_count)
    if summary.value_count > 0 and repeat_count(file, column) <= limit {
      targets.push(Target { column, values: file.read_column(column).values })
    }
  }

  targets
}

type Uses = u32 where it >= 1

// How many rows have each of a column's values, and how many may be offenders in a near miss.
pub type Source { uses: List<Uses>, limit: Size }

pub fn Source.new(column: Column, tolerance: Tolerance) -> Source {
  var counts = List.filled(column.code_count(), u32(0))
  for code in column.codes { counts[code] += 1 }
  Source {
    uses: counts[1..].map(count => Uses(count)),
    limit: allowance(tolerance, column.codes.size - counts[tables.missing]),
  }
}

// The references that hold or nearly hold from `table`, which has a Source for each column, to the
// targets of one table.
pub fn find(
  table: Table,
  sources: [Source],
  targets: [Target],
  is_same_table: Bool,
) -> List<Reference> {
  claim every found in result { is_sound(table, targets, found) }

  var references = List<Reference>()
  for column, source in sources {
    values = table.columns[column].values
    if values.is_empty() { continue }
    for target in targets {
      if is_same_table and target.column == column { continue }
      offender_count = count_offenders(values, source, target.values) else continue
      references.push(Reference { column, target_column: target.column, offender_count })
    }
  }

  references
}

// If the reference is recorded as holding, its target has every value of its column.
spec fn is_sound(table: Table, targets: [Target], reference: Reference) -> Bool {
  reference.offender_count > 0
    or 0 <= reference.column < table.columns.size and any target in targets {
      target.column == reference.target_column
        and every value in table.columns[reference.column].values { target.values.has(value) }
    }
}

// Returns none if there are too many for a near miss.
fn count_offenders(values: [Text], source: Source, targets: [Text]) -> Size? {
  claim if result == 0 {
    every value in values { targets.has(value) }
  }

  // If the target has too few values, there's no need to look at them.
  if values.size - targets.size > source.limit { return none }

  strays = try find_strays(values, targets, source.limit)
  count = strays.sum(at => Int(source.uses[at]))
  if count <= source.limit { count } else { none }
}

// Merges two sorted lists, and returns the positions of the values that aren't among the targets.
// Stops and returns none as soon as there are more than `limit`.
pub fn find_strays(values: [Text], targets: [Text], limit: Size) -> List<Size>? {
  claim if result is some(strays) {
    every at, value in values { targets.has(value) or strays.has(at) }
  }

  var strays = List<Size>(), next = 0
  for at, value in values {
    next += count_below(targets[next..], value)
    if next < targets.size and targets[next] == value {
      next += 1
    } else if strays.size < limit {
      strays.push(at)
    } else {
      return none
    }
  }

  strays
}

// Looks ahead in doubling strides, so that merging a short list with a long one doesn't take as
// long as reading the long one.
fn count_below(sorted: [Text], value: Str) -> Size {
  var low = 0, high = 0
  while high < sorted.size and sorted[high] < value { (low, high) = (high + 1, 2 * high + 1) }
  low + sorted[low..min(high, sorted.size)].partition_point(each => each < value)
}
