// Lemmas that show that what the search skips, on the strength of its earlier findings, isn't
// wanted.
part of search

spec fn Finding.makes_spare(self, columns: [Int]) -> Bool {
  @offender_count == 0
    and is_within(@rule.left, columns)
    and (@rule.right is not some(right) or columns.has(right))
}

proof fn skipping_loses_nothing(
  table: Table,
  tolerance: Tolerance,
  earlier: Search,
  later: Search,
  size: Int,
) {
  spec column_count = table.columns.size

  require earlier.is_right(table, tolerance), later.findings == earlier.findings
  require 0 <= size <= earlier.next.size,
    any finding in earlier.findings { finding.makes_spare(earlier.next[..size]) }
  require later.next.size > column_count or is_combination(later.next, column_count)
  require combinations.skips_to(earlier.next, size, column_count, later.next)

  claim later.is_right(table, tolerance)

  if earlier.findings.first_where(each => each.makes_spare(earlier.next[..size])) is some(finding) {
    prove every left: List<Int> {
      every right: Int? {
        if is_wanted(table, tolerance, left, right)
            and combinations.begin_alike(left, earlier.next, size) {
          precedes(left, earlier.next)
        }
      }
    } by {
      spare_column_is_unwanted(table, tolerance, finding, left, right)
    }
  }
}

proof fn spare_column_is_unwanted(
  table: Table,
  tolerance: Tolerance,
  finding: Finding,
  left: [Int],
  right: Int?,
) {
  require finding.is_right(table, tolerance), finding.makes_spare(left), finding.rule.left != left
  require is_combination(left, table.columns.size)
  claim not is_wanted(table, tolerance, left, right)

  // A rule isn't wanted if some of its columns would do, so it's enough to find such columns.
  unfold is_wanted(table, tolerance, left, right)
  mending.none_if_it_holds(table, finding.rule.left, finding.rule.right)
  if finding.rule.right is some(spare) {
    // The same rows agree without the spare column, so every count is the same.
    part = left.filter(column => column != spare)
    prove is_within(finding.rule.left, part)
    mending.no_more_when_refined(table, part, left, right)
    mending.no_more_when_refined(table, left, part, none)

    // So if the rule is close to holding, the other columns would do.
    prove if is_close(table, tolerance, left, right) {
      would_do(table, tolerance, part, left, right)
    }
  } else {
    combinations.a_part_is_smaller(finding.rule.left, left)
    mending.no_more_when_refined(table, left, finding.rule.left, none)
  }
}

// A rule that's close to holding is wanted, or else one with some of its columns is.
proof fn some_part_is_wanted(table: Table, tolerance: Tolerance, left: [Int], right: Int?) {
  require is_worth_trying(table, left, right), is_close(table, tolerance, left, right)
  decreases left.size
  claim has_wanted_part(table, tolerance, left, right)

  prove every part: List<Int> {
    if would_do(table, tolerance, part, left, right) {
      has_wanted_part(table, tolerance, left, right)
    }
  } by {
    mending.no_more_when_refined(table, left, part, none)
    some_part_is_wanted(table, tolerance, part, right)
  }
}

spec fn has_wanted_part(table: Table, tolerance: Tolerance, left: [Int], right: Int?) -> Bool {
  any part: List<Int> {
    is_wanted(table, tolerance, part, right)
      and is_within(part, left)
      and part.size <= left.size
      and (fewest(table, left, right) > 0 or fewest(table, part, right) == 0)
  }
}

spec fn Finding.bears_on(self, left: [Int], right: Int?) -> Bool {
  is_within(@rule.left, left) and @rule.right == right
}

spec fn is_open(right: Int?, findings: [Finding], left: [Int], column_count: Int) -> Bool {
  is_outside(right, left, column_count) and not any finding in findings {
    finding.bears_on(left, right) and finding.offender_count == 0
  }
}

spec fn is_candidate(
  candidate: Candidate,
  findings: [Finding],
  left: [Int],
  column_count: Int,
) -> Bool {
  is_open(candidate.right, findings, left, column_count)
    and candidate.may_miss
      == not any finding in findings { finding.bears_on(left, candidate.right) }
}

spec fn are_candidates(
  candidates: [Candidate],
  findings: [Finding],
  left: [Int],
  column_count: Int,
) -> Bool {
  (every each in candidates { is_candidate(each, findings, left, column_count) })
    and every right: Int? {
      if is_open(right, findings, left, column_count) {
        any each in candidates { each.right == right }
      }
    }
}

proof fn wanted_if_it_survives(table: Table, tolerance: Tolerance, search: Search, right: Int?) {
  spec left = search.next
  spec may_miss = not any finding in search.findings { finding.bears_on(left, right) }

  require search.is_right(table, tolerance), is_combination(left, table.columns.size)

  claim is_wanted(table, tolerance, left, right)
    == (is_open(right, search.findings, left, table.columns.size)
      and Candidate { right, may_miss }.survives(table, tolerance, left))

  if is_worth_trying(table, left, right) {
    prove every finding in search.findings {
      if finding.bears_on(left, right)
          and (finding.offender_count == 0 or fewest(table, left, right) > 0) {
        would_do(table, tolerance, finding.rule.left, left, right)
      }
    }

    prove every part: List<Int> {
      if would_do(table, tolerance, part, left, right) {
        any finding in search.findings {
          finding.bears_on(left, right)
            and (finding.offender_count == 0 or fewest(table, left, right) > 0)
        }
      }
    } by {
      mending.no_more_when_refined(table, left, part, none)
      some_part_is_wanted(table, tolerance, part, right)
    }
  }
}

spec fn are_the_wanted(
  survivors: [Survivor],
  table: Table,
  tolerance: Tolerance,
  left: [Int],
) -> Bool {
  (every each in survivors {
    is_wanted(table, tolerance, left, each.right)
      and each.offender_count == fewest(table, left, each.right)
  })
    and every right: Int? {
      if is_wanted(table, tolerance, left, right) {
        any each in survivors { each.right == right }
      }
    }
}

proof fn survivors_are_wanted(
  table: Table,
  tolerance: Tolerance,
  search: Search,
  candidates: [Candidate],
  survivors: [Survivor],
) {
  require search.is_right(table, tolerance), is_combination(search.next, table.columns.size)
  require are_candidates(candidates, search.findings, search.next, table.columns.size)
  require are_survivors(survivors, candidates, table, tolerance, search.next)
  claim are_the_wanted(survivors, table, tolerance, search.next)

  prove every each in survivors { is_wanted(table, tolerance, search.next, each.right) } by {
    wanted_if_it_survives(table, tolerance, search, each.right)
  }

  // No wanted rule is lost.
  prove every right: Int? {
    if is_wanted(table, tolerance, search.next, right) {
      any each in survivors { each.right == right }
    }
  } by {
    // A wanted rule was a candidate, and survived.
    wanted_if_it_survives(table, tolerance, search, right)
  }
}

spec fn adds_survivors(
  earlier: [Finding],
  later: [Finding],
  left: [Int],
  survivors: [Survivor],
) -> Bool {
  earlier.is_prefix_of(later)
    and later.size == earlier.size + survivors.size
    and every at, each in survivors {
      added = later[earlier.size + at]
      added.rule.left == left
        and added.rule.right == each.right
        and added.offender_count == each.offender_count
    }
}

proof fn wanted_rule_is_minimal(table: Table, tolerance: Tolerance, rule: Rule) {
  require is_wanted(table, tolerance, rule.left, rule.right),
    fewest(table, rule.left, rule.right) == 0
  claim table_rules.is_minimal_rule(table, rule)

  prove every columns: List<Int> {
    if table_rules.is_smaller(columns, rule.left) {
      not table_rules.holds(table, columns, rule.right)
    }
  } by {
    part = rule.left.filter(column => columns.has(column))
    combinations.a_part_is_smaller(part, rule.left)
    prove is_within(columns, part)
    mending.none_if_it_holds(table, part, rule.right)
    prove not would_do(table, tolerance, part, rule.left, rule.right)
  }
}
