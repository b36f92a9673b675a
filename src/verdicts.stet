// Decides whether a table's rows break a listed rule.
import ./display
import ./mending
import ./offenders { Offender }
import ./progress { Fingerprints }
import ./row_matching
import ./rule_list { ListedRule }
import ./table_file { Versions }
import ./table_rules { Rule }
import ./tables { Column, Table }

pub type Verdict =
  | holds
  | spare_column(name: Text)
  | clashing(rule: Rule, offenders: List<Offender>)
  | unmatched(columns: List<Int>, rows: List<Int>)

pub fn Verdict.offender_count(self) -> Size {
  match self {
    :holds | :spare_column(_) => 0
    :clashing(_, found) => found.size
    :unmatched(_, rows) => rows.size
  }
}

pub fn Verdict.label(self) -> Text {
  match self {
    :holds => "[holds]"
    :spare_column(name) => "[spare column {display.text(name)}]"
    :clashing(_, _) | :unmatched(_, _) => "[broken in {@offender_count().with_noun("row")}]"
  }
}

// The number of rows that break the rule, in the tables that have these fingerprints.
pub spec fn count_in(listed: ListedRule, tables: Fingerprints, versions: Versions) -> Int? {
  table = try versions.get(try tables.get(listed.table))
  exact_count(listed, table, try targets_in(listed, tables, versions))
}

pub spec fn targets_in(listed: ListedRule, tables: Fingerprints, versions: Versions) -> [Column]? {
  :refers_to(target, names) = listed.kind else return some([])
  table = try versions.get(try tables.get(target))
  names.filter_map(name => table.columns.get(table.index_of(name)))
}

pub spec fn exact_count(listed: ListedRule, table: Table, targets: [Column]) -> Int {
  opaque
  left = listed.columns.map(name => table.index_of(name))
  match listed.kind {
    :key => mending.fewest(table, left, none)
    :unique_where_present => offenders.repeats_where_present(table, left).size
    :determines(right) => mending.fewest(table, left, table.index_of(right))
    :refers_to(_, _) => row_matching.unmatched_rows(table, left, targets).size
  }
}

// `targets` has the columns that the rule refers to, if it's a reference.
pub fn judge(listed: ListedRule, table: Table, targets: [Column]) -> Verdict {
  claim result.offender_count() == exact_count(listed, table, targets)
  claim (result is :holds | :spare_column(_)) == (result.offender_count() == 0)

  // Whoever declares a key that passed will have no row refused.
  claim if listed.kind is :key and result is :holds | :spare_column(_) {
    table_rules.holds(table, listed.columns.map(name => table.index_of(name)), none)
  }

  left = listed.columns.map(name => table.position(name))
  key = Rule { left, right: none }
  match listed.kind {
    :key => {
      found = offenders.of_rule(table, key)
      if found.is_empty() and last_spare(table, left) is some(at) {
        return :spare_column(listed.columns[at])
      }

      of_clashes(key, found)
    }
    :unique_where_present => of_clashes(key, offenders.of_key_where_present(table, left))
    :determines(right) => {
      dependency = Rule { left, right: table.position(right) }
      of_clashes(dependency, offenders.of_rule(table, dependency))
    }
    :refers_to(_, _) => {
      rows = row_matching.find_unmatched_rows(table, left, targets)
      if rows.is_empty() { :holds } else { :unmatched(left, rows) }
    }
  }
}

fn of_clashes(rule: Rule, take found: List<Offender>) -> Verdict {
  if found.is_empty() { :holds } else { :clashing(rule, found) }
}

spec fn is_spare(table: Table, key: [Int], at: Int) -> Bool {
  require 0 <= at < key.size

  key.size > 1 and table_rules.holds(table, key[..at] + key[at + 1..], none)
}

// The place in a key of several columns of the last one that it can do without.
fn last_spare(table: Table, key: [Int]) -> Int? {
  claim if result is some(at) { 0 <= at < key.size and is_spare(table, key, at) }
  claim every later in (result else -1) + 1..key.size { not is_spare(table, key, later) }

  if key.size < 2 { return none }
  for at in reverse 0..key.size {
    if table_rules.check_every_row(table, key[..at] + key[at + 1..], [none]).has(none) { return at }
  }

  none
}
