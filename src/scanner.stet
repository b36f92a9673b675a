// Tries the rules that have one combination of columns on their left: first on a sample, and then,
// for those that survive it, on the whole table.
import ./groups { Groups, Scratch }
import ./tables { Table }
import ./tolerance { Tolerance, allowance }

// A rule to try. It's a key if there's no `right`. Unless it `may_miss`, one offending row ends it.
pub data Candidate { right: Int?, may_miss: Bool }
pub data Survivor { right: Int?, offender_count: Size }

// How the candidates so far were decided.
pub data Work { disproved_by_sample: Size = 0, scanned: Size = 0 }

// Where a scan starts. There's no sample if it wouldn't save much.
data Start { whole: Groups, sample: Groups? }

pub type Scanner {
  tolerance: Tolerance,
  all_rows: Start,
  by_column: List<Start>,
  scratch: Scratch,
  pub readonly work: Work = Work {},
}

pub fn Scanner.new(table: Table, tolerance: Tolerance) -> Scanner {
  // A sample can only rule out a near miss if it has room for more offenders than are allowed.
  sample_size = 4 * allowance(tolerance, table.row_count) + table.row_count / 64 + 16
  all_rows = Groups.of_all(table.row_count)
  var scratch = Scratch(table), by_column = List<Start>()
  for column in table.columns {
    by_column.push(Start(all_rows.split(column, edit scratch), sample_size))
  }

  Scanner { tolerance, all_rows: Start(all_rows, sample_size), by_column, scratch }
}

fn Start.new(take whole: Groups, sample_size: Size) -> Start {
  sample = if whole.row_count() >= 2 * sample_size { some(whole.sample(sample_size)) } else { none }
  Start { whole, sample }
}

// Returns the candidates that hold or nearly hold. `table` has to be the one that `new` was given.
pub fn Scanner.scan(
  edit self,
  table: Table,
  left: [Int],
  take candidates: List<Candidate>,
) -> List<Survivor> {
  // The columns with the most values go first, since they leave the fewest rows.
  order = left.sorted_by(column => -table.columns[column].values.size)
  start = if order.first() is some(first) { @by_column[first] } else { @all_rows }
  rest = order[min(1, order.size)..]
  var limits = Limits {
    key: allowance(@tolerance, table.row_count),
    dependency: allowance(@tolerance, start.whole.repeat_count()),
  }

  if start.sample is some(sample) {
    groups = sample.split_by_all(table, rest, edit @scratch)
    before = candidates.size
    candidates.retain(each => try_on(groups, table, each, limits, edit @scratch) is not none)
    @work.disproved_by_sample += before - candidates.size
  }

  if candidates.is_empty() { return [] }

  @work.scanned += candidates.size
  groups = start.whole.split_by_all(table, rest, edit @scratch)

  // A key determines every other column, which isn't worth saying.
  if groups.repeat_count() == 0 { candidates.retain(each => each.right is none) }

  // Only the rows that repeat another's left side test a dependency. Until now, just an upper bound
  // on their number was known.
  limits.dependency = allowance(@tolerance, groups.repeat_count())
  candidates.filter_map(each => try_on(groups, table, each, limits, edit @scratch))
}

// The most offending rows that a near miss may have.
data Limits { key: Size, dependency: Size }

// Returns none if too many of the rows in `groups` break the rule.
fn try_on(
  groups: Groups,
  table: Table,
  candidate: Candidate,
  limits: Limits,
  edit scratch: Scratch,
) -> Survivor? {
  Candidate { right, may_miss } = candidate
  limit = if not may_miss { 0 } else if right is none { limits.key } else { limits.dependency }
  offender_count = if right is some(column) {
    try groups.count_odd_rows(table.columns[column], limit, edit scratch)
  } else {
    groups.repeat_count()
  }

  if offender_count <= limit { Survivor { right, offender_count } } else { none }
}
