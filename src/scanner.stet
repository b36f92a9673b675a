// Tries the rules that have one combination of columns on their left: first on a sample, and then,
// for those that survive it, on the whole table.
import ./groups {
  Groups, Scratch, all_rows_agree, are_complete, are_groups, excess, excess_is_a_lower_bound,
  excess_is_exact, split_lists, splitting_groups,
}
import ./mending { fewest }
import ./tables { Table }
import ./tolerance { Tolerance, allowance, share, share_grows }

// A rule to try. It's a key if there's no `right`. Unless it `may_miss`, one offending row ends it.
pub data Candidate { right: Int?, may_miss: Bool }
pub data Survivor { right: Int?, offender_count: Size }

// How the candidates so far were decided.
pub data Work { disproved_by_sample: Size = 0, scanned: Size = 0 }

// Where a scan starts. There's no sample if it wouldn't save much.
data Start { whole: Groups, sample: Groups? }

pub type Scanner {
  pub readonly tolerance: Tolerance,
  all_rows: Start,
  by_column: List<Start>,
  scratch: Scratch,
  pub readonly work: Work = Work {},
}

pub spec fn Scanner.is_for(self, table: Table, tolerance: Tolerance) -> Bool {
  @tolerance == tolerance
    and @all_rows.is_for(table, [])
    and every column, start in @by_column { start.is_for(table, [column]) }
}

spec fn Start.is_for(self, table: Table, left: [Int]) -> Bool {
  opaque
  are_groups(@whole.lists(), table, left)
    and are_complete(@whole.lists(), table, left)
    and if @sample is some(sample) { are_groups(sample.lists(), table, left) }
}

pub fn Scanner.new(table: Table, tolerance: Tolerance) -> Scanner {
  claim result.is_for(table, tolerance)

  // A sample can only rule out a near miss if it has room for more offenders than are allowed.
  sample_size = 4 * allowance(tolerance, table.row_count) + table.row_count / 64 + 16
  all_rows = Groups.of_all(table.row_count)
  var scratch = Scratch(table), by_column = List<Start>()
  proof all_rows_agree(all_rows.lists(), table)
  for at, column in table.columns {
    invariant by_column.size == at
      and every done, start in by_column { start.is_for(table, [done]) }

    proof splitting_groups(all_rows.lists(), table, [], [at], [at])
    by_column.push(Start(all_rows.split(column, edit scratch), sample_size))
  }

  Scanner { tolerance, all_rows: Start(all_rows, sample_size), by_column, scratch }
}

fn Start.new(take whole: Groups, sample_size: Size) -> Start {
  claim every table: Table {
    every left: List<Int> {
      if are_groups(whole.lists(), table, left) and are_complete(whole.lists(), table, left) {
        result.is_for(table, left)
      }
    }
  }

  sample = if whole.row_count() >= 2 * sample_size { some(whole.sample(sample_size)) } else { none }
  Start { whole, sample }
}

// What a check of every row would say. A dependency on a key doesn't count.
pub spec fn Candidate.survives(self, table: Table, tolerance: Tolerance, left: [Int]) -> Bool {
  (@right is none or fewest(table, left, none) > 0)
    and if @may_miss {
      mending.is_close(table, tolerance, left, @right)
    } else {
      fewest(table, left, @right) == 0
    }
}

pub spec fn are_survivors(
  survivors: [Survivor],
  candidates: [Candidate],
  table: Table,
  tolerance: Tolerance,
  left: [Int],
) -> Bool {
  (every each in candidates {
    if each.survives(table, tolerance, left) {
      any found in survivors { found.right == each.right }
    }
  })
    and every found in survivors {
      found.offender_count == fewest(table, left, found.right) and any each in candidates {
        each.right == found.right and each.survives(table, tolerance, left)
      }
    }
}

// Returns the candidates that hold or nearly hold.
pub fn Scanner.scan(
  edit self,
  table: Table,
  left: [Int],
  take candidates: List<Candidate>,
) -> List<Survivor> {
  proved require @is_for(table, @tolerance)
  claim @is_for(table, old @tolerance)

  // The sample loses no candidate, and the counts are exact.
  claim are_survivors(result, candidates, table, @tolerance, left)

  // The columns with the most values go first, since they leave the fewest rows.
  order = left.sorted_by(column => -table.columns[column].values.size)
  start = if order.first() is some(first) { @by_column[first] } else { @all_rows }
  rest = order[min(1, order.size)..]
  var limits = Limits {
    key: allowance(@tolerance, table.row_count),
    dependency: allowance(@tolerance, start.whole.repeat_count()),
  }

  spec done = order[..min(1, order.size)]
  proof {
    scanning_from(start, table, done, rest, left)
    share_grows(@tolerance, fewest(table, left, none), fewest(table, done, none))
  }

  spec proposed = candidates
  if start.sample is some(sample) {
    groups = sample.split_by_all(table, rest, edit @scratch)
    before = candidates.size
    candidates = try_all(groups, table, candidates, limits, edit @scratch).map(((each, _)) => each)
    @work.disproved_by_sample += before - candidates.size
  }

  prove every each in candidates { proposed.has(each) }
  prove every each in proposed {
    if each.survives(table, @tolerance, left) { candidates.has(each) }
  }

  if candidates.is_empty() { return [] }

  @work.scanned += candidates.size
  groups = start.whole.split_by_all(table, rest, edit @scratch)

  prove excess(groups.lists(), table, none) == fewest(table, left, none)

  // A key determines every other column, which isn't worth saying.
  if groups.repeat_count() == 0 { candidates.retain(each => each.right is none) }

  // Only the rows that repeat another's left side test a dependency. Until now, just an upper bound
  // on their number was known.
  limits.dependency = allowance(@tolerance, groups.repeat_count())
  prove limits.dependency == share(@tolerance, fewest(table, left, none))
  prove every each in candidates {
    proposed.has(each)
      and each.survives(table, @tolerance, left)
        == (excess(groups.lists(), table, each.right) <= limits.of(each))
  }

  prove every each in proposed {
    if each.survives(table, @tolerance, left) { candidates.has(each) }
  }

  try_all(groups, table, candidates, limits, edit @scratch)
    .map(((each, offender_count)) => Survivor { right: each.right, offender_count })
}

// The most offending rows that a near miss may have.
data Limits { key: Size, dependency: Size }

fn Limits.of(self, candidate: Candidate) -> Size {
  if not candidate.may_miss { 0 } else if candidate.right is none { @key } else { @dependency }
}

// Returns the candidates that few enough of the rows in `groups` break, each with how many do.
fn try_all(
  groups: Groups,
  table: Table,
  candidates: [Candidate],
  limits: Limits,
  edit scratch: Scratch,
) -> List<(Candidate, Size)> {
  claim every (each, count) in result {
    candidates.has(each)
      and count == excess(groups.lists(), table, each.right)
      and count <= limits.of(each)
  }

  claim every each in candidates {
    excess(groups.lists(), table, each.right) > limits.of(each)
      or any (kept, _) in result { kept == each }
  }

  var passed = List<(Candidate, Size)>()
  for candidate in candidates {
    limit = limits.of(candidate)
    offender_count = if candidate.right is some(column) {
      groups.count_odd_rows(table.columns[column], limit, edit scratch) else continue
    } else {
      groups.repeat_count()
    }

    if offender_count <= limit { passed.push((candidate, offender_count)) }
  }

  passed
}

proof fn scanning_from(start: Start, table: Table, done: [Int], rest: [Int], left: [Int]) {
  require start.is_for(table, done), groups.has_same_columns(left, done + rest)
  claim fewest(table, left, none) <= fewest(table, done, none)
  claim excess(start.whole.lists(), table, none) == fewest(table, done, none)
  claim every right: Int? {
    excess(split_lists(start.whole.lists(), table, rest), table, right)
      == fewest(table, left, right)
  } by {
    excess_is_exact(split_lists(start.whole.lists(), table, rest), table, left, right)
  }

  claim every right: Int? {
    if start.sample is some(sample) {
      excess(split_lists(sample.lists(), table, rest), table, right) <= fewest(table, left, right)
    }
  } by {
    if start.sample is some(part) {
      splitting_groups(part.lists(), table, done, rest, left)
      excess_is_a_lower_bound(split_lists(part.lists(), table, rest), table, left, right)
    }
  }

  splitting_groups(start.whole.lists(), table, done, rest, left)
  excess_is_exact(start.whole.lists(), table, done, none)
  mending.no_more_when_refined(table, left, done, none)
}
