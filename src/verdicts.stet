// Decides whether a table's rows break a listed rule.
import ./display
import ./matching
import ./offenders { Offender }
import ./rule_list { ListedRule }
import ./rules { Rule }
import ./tables { Column, Table }

pub type Verdict =
  | holds
  | spare_column(name: Text)
  | clashing(rule: Rule, offenders: List<Offender>)
  | unmatched(columns: List<Int>, rows: List<Int>)

pub fn Verdict.offender_count(self) -> Size {
  match self {
    :holds | :spare_column(_) => 0
    :clashing(_, found) => found.size
    :unmatched(_, rows) => rows.size
  }
}

pub fn Verdict.label(self) -> Text {
  match self {
    :holds => "[holds]"
    :spare_column(name) => "[spare column {display.text(name)}]"
    :clashing(_, _) | :unmatched(_, _) => "[broken in {@offender_count().with_noun("row")}]"
  }
}

// `targets` has the columns that the rule refers to, if it's a reference.
pub fn judge(listed: ListedRule, table: Table, targets: [Column]) -> Verdict {
  left = listed.columns.map(name => table.position(name))
  key = Rule { left, right: none }
  match listed.kind {
    :key => {
      found = offenders.of_rule(table, key)
      if found.is_empty() and last_spare(table, left) is some(at) {
        return :spare_column(listed.columns[at])
      }

      of_clashes(key, found)
    }
    :unique_where_present => of_clashes(key, offenders.of_key_where_present(table, left))
    :determines(right) => {
      dependency = Rule { left, right: table.position(right) }
      of_clashes(dependency, offenders.of_rule(table, dependency))
    }
    :refers_to(_, _) => {
      rows = matching.unmatched_rows(table, left, targets)
      if rows.is_empty() { :holds } else { :unmatched(left, rows) }
    }
  }
}

fn of_clashes(rule: Rule, take found: List<Offender>) -> Verdict {
  if found.is_empty() { :holds } else { :clashing(rule, found) }
}

// The place in a key of several columns of the last one that it can do without.
fn last_spare(table: Table, key: [Int]) -> Int? {
  if key.size < 2 { return none }
  for at in reverse 0..key.size {
    if rules.check_every_row(table, key[..at] + key[at + 1..], none) { return at }
  }

  none
}
