// Plans the search for a table's keys and dependencies. It goes through the combinations of columns
// from the smallest up, so that what it has found tells it what it can skip.
import ./scanner { Candidate, Scanner, Survivor, are_survivors }
import ./table_rules { Rule }
import ./tables { Table }
import ./tolerance { Tolerance }

part proofs/search

import ./combinations { combination_after, is_ascending, is_combination, is_within, precedes }
import ./mending { fewest, is_close }

// A rule that holds, or a near miss, which would hold without its offending rows.
pub data Finding { rule: Rule, offender_count: Size }

pub fn Finding.is_key(self) -> Bool { @rule.right is none and @offender_count == 0 }
pub fn Finding.is_dependency(self) -> Bool { @rule.right is not none and @offender_count == 0 }
pub fn Finding.is_near_miss(self) -> Bool { @offender_count > 0 }

// `next` is the first combination that hasn't been tried.
pub data Search { next: List<Int> = [], findings: List<Finding> = [] }

pub fn Search.is_finished(self, column_count: Size, max_columns: Size) -> Bool {
  @next.size > min(column_count, max_columns)
}

// The rules that a search with no shortcuts would record, as README.md describes them.
pub spec fn is_wanted(table: Table, tolerance: Tolerance, left: [Int], right: Int?) -> Bool {
  opaque

  claim if result {
    is_worth_trying(table, left, right) and is_close(table, tolerance, left, right)
  }

  is_worth_trying(table, left, right)
    and is_close(table, tolerance, left, right)
    and every part: List<Int> { not would_do(table, tolerance, part, left, right) }
}

// It says nothing that a column determines itself, or that a key determines it.
spec fn is_worth_trying(table: Table, left: [Int], right: Int?) -> Bool {
  is_combination(left, table.columns.size)
    and is_outside(right, left, table.columns.size)
    and (right is none or fewest(table, left, none) > 0)
}

spec fn is_outside(right: Int?, left: [Int], column_count: Int) -> Bool {
  if right is some(column) { 0 <= column < column_count and not left.has(column) }
}

// With just some of its columns the rule would hold, or would be a near miss as it is now.
spec fn would_do(
  table: Table,
  tolerance: Tolerance,
  part: [Int],
  left: [Int],
  right: Int?,
) -> Bool {
  is_ascending(part)
    and is_within(part, left)
    and part.size < left.size
    and if fewest(table, left, right) == 0 {
      fewest(table, part, right) == 0
    } else {
      is_close(table, tolerance, part, right)
    }
}

// The findings are just the wanted rules of the combinations that have been passed, and their
// counts are exact.
pub spec fn Search.is_right(self, table: Table, tolerance: Tolerance) -> Bool {
  opaque
  (@next.size > table.columns.size or is_combination(@next, table.columns.size))
    and (every finding in @findings {
      finding.is_right(table, tolerance) and precedes(finding.rule.left, @next)
    })
    and every left: List<Int> {
      every right: Int? {
        if is_wanted(table, tolerance, left, right) and precedes(left, @next) {
          has_rule(@findings, left, right)
        }
      }
    }
}

spec fn Finding.is_right(self, table: Table, tolerance: Tolerance) -> Bool {
  is_wanted(table, tolerance, @rule.left, @rule.right) and @is_exact(table)
}

pub spec fn Finding.is_exact(self, table: Table) -> Bool {
  @offender_count == fewest(table, @rule.left, @rule.right)
}

pub spec fn has_rule(findings: [Finding], left: [Int], right: Int?) -> Bool {
  any finding in findings { finding.rule.left == left and finding.rule.right == right }
}

// The findings so far, by their left sides. It can be rebuilt from a Search at any time.
pub type Knowledge { by_left: Map<List<Int>, List<Finding>> }
  claim every left, findings in @by_left {
    every finding in findings { finding.rule.left == left }
  }

spec fn Knowledge.has(self, finding: Finding) -> Bool {
  @by_left.get(finding.rule.left) is some(findings) and findings.has(finding)
}

pub spec fn Knowledge.is_of(self, findings: [Finding]) -> Bool {
  every finding: Finding { @has(finding) == findings.has(finding) }
}

pub fn Knowledge.new(findings: [Finding]) -> Knowledge {
  claim result.is_of(findings)

  var knowledge = Knowledge { by_left: Map() }
  for finding in findings { knowledge.add(finding) }

  knowledge
}

fn Knowledge.add(edit self, finding: Finding) {
  claim every other: Finding { @has(other) == ((old self).has(other) or other == finding) }

  @by_left.get_or_insert(finding.rule.left, []).push(finding)
}

// The findings whose left sides use only these columns.
pub fn Knowledge.within(self, columns: [Int]) -> List<Finding> {
  claim every finding in result { @has(finding) and is_within(finding.rule.left, columns) }
  claim every finding: Finding {
    if @has(finding)
        and is_ascending(columns)
        and is_ascending(finding.rule.left)
        and is_within(finding.rule.left, columns) {
      result.has(finding)
    }
  }

  subsets = combinations.subsets(columns)
  var found = List<Finding>()
  for at, subset in subsets {
    invariant every finding: Finding {
      if @has(finding) and subsets[..at].has(finding.rule.left) { found.has(finding) }
    }

    if @by_left.get(subset) is some(findings) { found.extend(findings) }
  }

  found
}

// Whether the columns contain a key, or a column that others among them determine. Then they, and
// any combination that has them all, tell rows apart no better than fewer columns would.
fn Knowledge.has_spare_column(self, columns: [Int]) -> Bool {
  claim if result {
    any finding: Finding { @has(finding) and finding.makes_spare(columns) }
  }

  @within(columns).any(finding => {
    finding.offender_count == 0 and (finding.rule.right is not some(right) or columns.has(right))
  })
}

// The rules with this left side that could say something new. Where fewer columns nearly made a
// rule, more columns only count if they make it hold.
fn Knowledge.candidates(self, left: [Int], column_count: Size) -> List<Candidate> {
  claim every findings: List<Finding> {
    if @is_of(findings)
        and is_ascending(left)
        and every finding in findings { is_ascending(finding.rule.left) } {
      are_candidates(result, findings, left, column_count)
    }
  }

  earlier = @within(left)
  rights = [none] + List.filled_by(column_count, column => some(column))
  var candidates = List<Candidate>()
  for at, right in rights {
    invariant every done in rights[..at] {
      if is_open(done, earlier, left, column_count) {
        any each in candidates { each.right == done }
      }
    }

    if right is some(column) and left.has(column) { continue }
    if earlier.any(found => found.rule.right == right and found.offender_count == 0) { continue }
    may_miss = not earlier.any(found => found.rule.right == right)
    candidates.push(Candidate { right, may_miss })
  }

  prove every right: Int? {
    if is_outside(right, left, column_count) { rights.has(right) }
  } by {
    prove rights[(right else -1) + 1] == right
  }

  prove are_candidates(candidates, earlier, left, column_count)
  candidates
}

// Every rule that's recorded as holding does hold, in every row, and has no spare column.
pub spec fn is_sound(table: Table, findings: [Finding]) -> Bool {
  every finding in findings {
    if finding.offender_count == 0 { table_rules.is_minimal_rule(table, finding.rule) }
  }
}

// Tries the next combination, or skips a run of hopeless ones.
pub fn Search.step(edit self, table: Table, edit knowledge: Knowledge, edit scanner: Scanner) {
  spec tolerance = old scanner.tolerance
  proved require @next.size <= table.columns.size
  proved require scanner.is_for(table, tolerance), knowledge.is_of(@findings)
  claim scanner.is_for(table, tolerance), knowledge.is_of(@findings)
  claim if is_sound(table, old @findings) { is_sound(table, @findings) }
  claim if (old self).is_right(table, tolerance) {
    @is_right(table, tolerance) and precedes(old @next, @next)
  }

  spec earlier = self
  left = @next
  column_count = table.columns.size
  for size in 0..=left.size {
    if knowledge.has_spare_column(left[..size]) {
      @next = combination_after(left, size, column_count)
      proof if earlier.is_right(table, tolerance) {
        skipping_loses_nothing(table, tolerance, earlier, self, size)
      }

      return
    }
  }

  candidates = knowledge.candidates(left, column_count)
  spec proposed = candidates
  survivors = scanner.scan(table, left, candidates)
  @record(table, survivors, edit knowledge)
  @next = combination_after(left, left.size, column_count)
  proof if earlier.is_right(table, tolerance) {
    survivors_are_wanted(table, tolerance, earlier, proposed, survivors)
  }
}

fn Search.record(edit self, table: Table, survivors: [Survivor], edit knowledge: Knowledge) {
  proved require knowledge.is_of(@findings)
  claim knowledge.is_of(@findings), @next == old @next
  claim adds_survivors(old @findings, @findings, @next, survivors)
  claim if is_sound(table, old @findings) { is_sound(table, @findings) }

  holding = survivors.filter(each => each.offender_count == 0).map(each => each.right)
  if not table_rules.confirm(table, @next, holding) {
    panic("the search proposed a rule that doesn't hold, or that has a spare column")
  }

  for survivor in survivors {
    rule = Rule { left: @next, right: survivor.right }
    finding = Finding { rule, offender_count: survivor.offender_count }
    knowledge.add(finding)
    @findings.push(finding)
  }
}

// Whoever picks a key from the findings won't see another there that has just some of its columns.
pub proof fn no_key_contains_another(table: Table, findings: [Finding], a: Finding, b: Finding) {
  require is_sound(table, findings), findings.has(a), findings.has(b)
  require a.offender_count == 0, a.rule.right is none, b.offender_count == 0, b.rule.right is none
  claim if every column in a.rule.left { b.rule.left.has(column) } {
    every column in b.rule.left { a.rule.left.has(column) }
  }
}

pub proof fn a_new_search_is_right(table: Table, tolerance: Tolerance) {
  claim Search {}.is_right(table, tolerance)
}

// This doesn't rest on `confirm`, so that only stops a search that was resumed from wrong findings.
pub proof fn right_findings_hold(search: Search, table: Table, tolerance: Tolerance) {
  require search.is_right(table, tolerance)
  claim is_sound(table, search.findings)
  claim every finding in search.findings { finding.is_exact(table) }

  prove every finding in search.findings {
    if finding.offender_count == 0 { table_rules.is_minimal_rule(table, finding.rule) }
  } by {
    wanted_rule_is_minimal(table, tolerance, finding.rule)
  }
}

// Whoever knows of a key or a dependency that's small enough will find it in a finished search, or
// else one that needs only some of its columns. For a dependency, that may be a key.
pub proof fn no_rule_is_lost(
  search: Search,
  table: Table,
  tolerance: Tolerance,
  max_columns: Size,
  rule: Rule,
) {
  require search.is_right(table, tolerance), search.is_finished(table.columns.size, max_columns)
  require is_combination(rule.left, table.columns.size), rule.left.size <= max_columns
  require is_outside(rule.right, rule.left, table.columns.size)
  require table_rules.holds(table, rule.left, rule.right)
  claim any found in search.findings {
    found.offender_count == 0
      and is_within(found.rule.left, rule.left)
      and (found.rule.right == rule.right or found.rule.right is none)
  }

  unfold search.is_right(table, tolerance)
  pigeonhole_in_range(rule.left, column => column, 0, table.columns.size)
  mending.none_if_it_holds(table, rule.left, rule.right)
  some_part_is_wanted(
    table,
    tolerance,
    rule.left,
    if fewest(table, rule.left, none) == 0 { none } else { rule.right },
  )
}
