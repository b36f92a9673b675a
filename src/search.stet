// Plans the search for a table's keys and dependencies. It goes through the combinations of columns
// from the smallest up, so that what it has found tells it what it can skip.
import ./rules { Rule }
import ./scanner { Candidate, Scanner }
import ./tables { Table }
import ./combinations

// A rule that holds, or a near miss, which would hold without its offending rows.
pub data Finding { rule: Rule, offender_count: Size }

// `next` is the first combination that hasn't been tried.
pub data Search { next: List<Int> = [], findings: List<Finding> = [] }

pub fn Search.is_finished(self, column_count: Size, max_columns: Size) -> Bool {
  @next.size > min(column_count, max_columns)
}

// The findings so far, by their left sides. It can be rebuilt from a Search at any time.
pub type Knowledge { by_left: Map<List<Int>, List<Finding>> }

pub fn Knowledge.new(findings: [Finding]) -> Knowledge {
  var knowledge = Knowledge { by_left: Map() }
  for finding in findings { knowledge.add(finding) }
  knowledge
}

fn Knowledge.add(edit self, finding: Finding) {
  @by_left.get_or_insert(finding.rule.left, []).push(finding)
}

// The findings whose left sides use only these columns.
pub fn Knowledge.within(self, columns: [Int]) -> List<Finding> {
  var subsets: List<List<Int>> = [[]], found = List<Finding>()
  for column in columns { subsets.append(subsets.map(subset => subset + [column])) }
  for subset in subsets {
    if @by_left.get(subset) is some(findings) { found.extend(findings) }
  }

  found
}

// Whether the columns contain a key, or a column that others among them determine. Then they, and
// any combination that has them all, tell rows apart no better than fewer columns would.
fn Knowledge.has_spare_column(self, columns: [Int]) -> Bool {
  @within(columns).any(finding => {
    finding.offender_count == 0 and (finding.rule.right is not some(right) or columns.has(right))
  })
}

// The rules with this left side that could say something new. Where fewer columns nearly made a
// rule, more columns only count if they make it hold.
fn Knowledge.candidates(self, left: [Int], column_count: Size) -> List<Candidate> {
  earlier = @within(left)
  var candidates = List<Candidate>()
  for right in [none] + List.filled_by(column_count, column => some(column)) {
    if right is some(column) and left.has(column) { continue }
    if earlier.any(found => found.rule.right == right and found.offender_count == 0) { continue }
    may_miss = not earlier.any(found => found.rule.right == right)
    candidates.push(Candidate { right, may_miss })
  }

  candidates
}

// Every rule that's recorded as holding does hold, in every row, and has no spare column.
pub spec fn is_sound(table: Table, findings: [Finding]) -> Bool {
  every finding in findings {
    if finding.offender_count == 0 { rules.is_minimal_rule(table, finding.rule) }
  }
}

// Tries the next combination, or skips a run of hopeless ones.
pub fn Search.step(edit self, table: Table, edit knowledge: Knowledge, edit scanner: Scanner) {
  proved require scanner.is_for(table, scanner.tolerance)
  claim scanner.is_for(table, old scanner.tolerance)
  claim if is_sound(table, old @findings) { is_sound(table, @findings) }

  left = @next
  column_count = table.columns.size
  for size in 0..=left.size {
    if knowledge.has_spare_column(left[..size]) {
      @next = combinations.combination_after(left, size, column_count)
      return
    }
  }

  for survivor in scanner.scan(table, left, knowledge.candidates(left, column_count)) {
    rule = Rule { left, right: survivor.right }
    if survivor.offender_count == 0 and not rules.confirm(table, rule) {
      panic("the search proposed a rule that doesn't hold, or that has a spare column")
    }

    finding = Finding { rule, offender_count: survivor.offender_count }
    knowledge.add(finding)
    @findings.push(finding)
  }

  @next = combinations.combination_after(left, left.size, column_count)
}

// Whoever picks a key from the findings won't see another there that has just some of its columns.
pub proof fn no_key_contains_another(table: Table, findings: [Finding], a: Finding, b: Finding) {
  require is_sound(table, findings), findings.has(a), findings.has(b)
  require a.offender_count == 0, a.rule.right is none, b.offender_count == 0, b.rule.right is none
  claim if every column in a.rule.left { b.rule.left.has(column) } {
    every column in b.rule.left { a.rule.left.has(column) }
  }
}
