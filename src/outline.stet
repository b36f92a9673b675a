// Decides what's shown of a table's findings, in which section, and in what order. The report words
// every entry, and a draft those that a list of rules can state.
import ./column_matching { Finder }
import ./database { Database }
import ./mending
import ./optional_keys
import ./progress { Fingerprints, Progress }
import ./search { Finding, Knowledge }
import ./shown_references { ShownReference, SortedReferences }
import ./table_file { Versions }
import ./table_rules { Rule }
import ./tables { Table }

pub type Section = keys | dependencies | references | near_misses | chance

pub type Entry =
  // A key or a dependency that holds.
  | firm(Rule)
  // One that holds, but perhaps by chance, since it only adds columns to that near miss.
  | doubtful(Rule, near_miss: Rule)
  // One that would hold without a few rows.
  | near_miss(Finding)
  | optional_key(column: Int)
  | reference(ShownReference)
  // All of a column's references that hold, but aren't likely.
  | chance_fits(column: Int, List<ShownReference>)

// The sections come in order, and may be empty. The keys and dependencies are passed on before any
// other table is read, so that a report has them even if that fails.
pub fn for_each_section(
  db: Database,
  tables: Fingerprints,
  table: Table,
  progress: Progress,
  rows_to_list: Size,
  edit finder: Finder,
  handle: fn(Section, [Entry]),
) {
  doubts = Knowledge(progress.findings_where(finding => finding.is_near_miss()))
  handle(:keys, keys(table, progress, doubts))
  handle(:dependencies, dependencies(progress, doubts))

  SortedReferences { likely, nearly_likely, fitting, nearly_fitting } =
    shown_references.of_table(db, tables, table, progress, rows_to_list, edit finder)
  handle(:references, of_references(likely))
  handle(:near_misses, of_references(nearly_likely) + near_misses(progress))
  handle(:chance, chance_fits(fitting) + of_references(nearly_fitting))
}

// A key that contains an optional key is saved, since it tells the search what to skip, but it
// isn't a smallest key.
fn keys(table: Table, progress: Progress, doubts: Knowledge) -> List<Entry> {
  claim has_every_optional_key(result, table)
  claim if progress.search.is_right(table, progress.settings.tolerance) {
    are_the_keys(result, table, progress)
  } by {
    findings_are_the_rules(table, progress)
  }

  optional = optional_keys.of_table(table)
  smallest = progress.findings_where(finding => {
    finding.is_key() and not finding.rule.left.any(column => optional.has(column))
  })

  prove every finding in progress.search.findings {
    finding.rule.left.any(column => optional.has(column))
      == optional_keys.is_any_among(table, finding.rule.left)
  }

  optional_entries = optional.map(column => Entry.optional_key(column))
  entries = doubtful_last(of_holding(smallest, doubts) + optional_entries)
  prove every finding in progress.search.findings {
    if finding.offender_count == 0
        and is_smallest_key(table, finding.rule)
        and is_due(finding.rule, table, progress) {
      smallest.has(finding) and has_rule(entries, finding.rule)
    }
  }

  entries
}

fn dependencies(progress: Progress, doubts: Knowledge) -> List<Entry> {
  claim every table: Table {
    if progress.search.is_right(table, progress.settings.tolerance) {
      are_the_dependencies(result, table, progress)
    }
  } by {
    findings_are_the_rules(table, progress)
  }

  holding = progress.findings_where(finding => finding.is_dependency())
  doubtful_last(of_holding(holding, doubts))
}

fn of_holding(findings: [Finding], doubts: Knowledge) -> List<Entry> {
  claim every finding in findings { has_rule(result, finding.rule) }

  findings.map(finding => firm_or_doubtful(finding.rule, doubts))
}

// A few bad rows turn one true rule into many longer ones that hold by chance. `doubts` has the
// near misses.
fn firm_or_doubtful(rule: Rule, doubts: Knowledge) -> Entry {
  claim result.holding_rule() == rule

  related = doubts.within(rule.left)
  near = related.first_where(other => other.rule.right is none or other.rule.right == rule.right)
    else return :firm(rule)
  :doubtful(rule, near.rule)
}

// The sort is stable, so the order is otherwise kept.
fn doubtful_last(take entries: List<Entry>) -> List<Entry> {
  claim every entry: Entry { result.has(entry) == (old entries).has(entry) }

  entries.sort_by(entry => entry is :doubtful(_, _))
  entries
}

fn near_misses(progress: Progress) -> List<Entry> {
  claim every table: Table {
    if progress.search.is_right(table, progress.settings.tolerance) {
      every entry in result { entry is :near_miss(finding) and finding.is_exact(table) }
    }
  }

  progress.findings_where(finding => finding.is_near_miss()).map(each => Entry.near_miss(each))
}

fn of_references(found: [ShownReference]) -> List<Entry> {
  found.map(each => Entry.reference(each))
}

// A column of small numbers may fit every table, so it gets one entry for them all.
fn chance_fits(take by_column: List<List<ShownReference>>) -> List<Entry> {
  claim every entry in result {
    entry is :chance_fits(column, fitting) and (old by_column).get(column) == fitting
  }

  var entries = List<Entry>()
  for column, fitting in take by_column {
    if not fitting.is_empty() { entries.push(:chance_fits(column, fitting)) }
  }

  entries
}

pub spec fn Entry.holding_rule(self) -> Rule? {
  if self is :firm(rule) | :doubtful(rule, _) { rule } else { none }
}

pub spec fn is_smallest_key(table: Table, rule: Rule) -> Bool {
  rule.right is none
    and table_rules.holds(table, rule.left, none)
    and has_no_smaller_key(table, rule.left)
}

// The columns contain no smaller key, ordinary or optional.
pub spec fn has_no_smaller_key(table: Table, columns: [Int]) -> Bool {
  opaque
  not optional_keys.is_any_among(table, columns) and every part: List<Int> {
    if table_rules.is_smaller(part, columns) { not table_rules.holds(table, part, none) }
  }
}

pub spec fn is_optional_key_at(table: Table, at: Int) -> Bool {
  table.columns.get(at) is some(column) and optional_keys.is_optional_key(column)
}

// The dependency holds, and has no spare column.
pub spec fn is_smallest_dependency(table: Table, rule: Rule) -> Bool {
  rule.right is not none and table_rules.is_minimal_rule(table, rule)
}

// The search is finished, and one with no shortcuts would have recorded the rule.
spec fn is_due(rule: Rule, table: Table, progress: Progress) -> Bool {
  progress.is_search_finished(table.columns.size)
    and rule.left.size <= progress.settings.max_columns
    and search.is_wanted(table, progress.settings.tolerance, rule.left, rule.right)
}

spec fn has_rule(entries: [Entry], rule: Rule) -> Bool {
  any entry in entries { entry.holding_rule() == rule }
}

// Each entry is an optional key or a smallest key, and no smallest key that's due is left out.
pub spec fn are_the_keys(entries: [Entry], table: Table, progress: Progress) -> Bool {
  opaque
  has_no_others = every entry in entries {
    if entry is :optional_key(at) {
      is_optional_key_at(table, at)
    } else {
      entry.holding_rule() is some(rule) and is_smallest_key(table, rule)
    }
  }

  has_no_others and every rule: Rule {
    if is_smallest_key(table, rule) and is_due(rule, table, progress) { has_rule(entries, rule) }
  }
}

pub spec fn has_every_optional_key(entries: [Entry], table: Table) -> Bool {
  opaque
  every at, column in table.columns {
    if optional_keys.is_optional_key(column) { entries.has(:optional_key(at)) }
  }
}

// Each entry is a smallest dependency, and none that's due is left out.
pub spec fn are_the_dependencies(entries: [Entry], table: Table, progress: Progress) -> Bool {
  opaque
  has_no_others = every entry in entries {
    entry.holding_rule() is some(rule) and is_smallest_dependency(table, rule)
  }

  has_no_others and every rule: Rule {
    if is_smallest_dependency(table, rule) and is_due(rule, table, progress) {
      has_rule(entries, rule)
    }
  }
}

pub spec fn are_holding_references(entries: [Entry]) -> Bool {
  every entry in entries {
    entry is :reference(shown) and shown.reference.offender_count == 0
  }
}

pub spec fn all_chance_fits_hold(entries: [Entry]) -> Bool {
  every entry in entries {
    if entry is :chance_fits(column, fitting) { shown_references.all_hold_from(fitting, column) }
  }
}

// Each near miss and reference has its exact count, and each reference the right rows.
pub spec fn are_exact(
  entries: [Entry],
  table: Table,
  tables: Fingerprints,
  rows_to_list: Size,
  versions: Versions,
) -> Bool {
  every entry in entries {
    match entry {
      :firm(_) | :doubtful(_, _) | :optional_key(_) => false
      :near_miss(finding) => finding.is_exact(table)
      :reference(shown) => shown.is_exact(table, tables, rows_to_list, versions)
      :chance_fits(_, fitting) => every shown in fitting {
        shown.is_exact(table, tables, rows_to_list, versions)
      }
    }
  }
}

proof fn findings_are_the_rules(table: Table, progress: Progress) {
  require progress.search.is_right(table, progress.settings.tolerance)
  claim search.is_sound(table, progress.search.findings)
  claim every rule: Rule {
    if is_due(rule, table, progress) and table_rules.holds(table, rule.left, rule.right) {
      any finding in progress.search.findings {
        finding.rule == rule and finding.offender_count == 0
      }
    }
  } by {
    pigeonhole_in_range(rule.left, column => column, 0, table.columns.size)
    mending.none_if_it_holds(table, rule.left, rule.right)
  }

  search.right_findings_hold(progress.search, table, progress.settings.tolerance)
}
