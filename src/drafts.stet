// The `rules` command. It drafts a list of rules from the saved findings, in the report's order,
// and leaves out whatever the report says is perhaps by chance.
import ./column_matching { Finder }
import ./database { Database, TableName }
import ./mending
import ./offenders
import ./optional_keys
import ./progress { Fingerprints, Progress }
import ./report_rules
import ./rule_list { ListedRule }
import ./search { Finding, Knowledge }
import ./shown_references { ShownReference }
import ./table_file { Versions }
import ./table_rules { Rule }
import ./tables { Table }
import ./verdicts

data Draft { holding: List<ListedRule> = [], near_misses: List<ListedRule> = [] }

// A name stands for just one column. An import refuses a dump that repeats one.
spec fn are_names_distinct(versions: Versions) -> Bool {
  every _, table in versions { table.columns.all_distinct(column => column.name) }
}

// No row breaks the rule, as `check` counts them, and if it's a key, it contains no smaller one.
pub spec fn is_right(rule: ListedRule, tables: Fingerprints, versions: Versions) -> Bool {
  opaque
  if are_names_distinct(versions) {
    verdicts.count_in(rule, tables, versions) == 0
      and tables.get(rule.table) is some(fingerprint)
      and versions.get(fingerprint) is some(table)
      and if rule.kind is :key {
        has_no_smaller_key(table, rule.columns.map(name => table.index_of(name)))
      }
  }
}

spec fn has_no_smaller_key(table: Table, columns: [Int]) -> Bool {
  opaque
  not optional_keys.is_any_among(table, columns) and every part: List<Int> {
    if table_rules.is_smaller(part, columns) { not table_rules.holds(table, part, none) }
  }
}

spec fn are_right(list: [ListedRule], tables: Fingerprints) -> Bool {
  every versions: Versions {
    if progress.is_disk_faithful(versions) {
      every rule in list { is_right(rule, tables, versions) }
    }
  }
}

// Prints nothing, and returns false, unless every table's profile is finished.
pub fn print(folder: Path) -> Bool {
  db = database.open_to_read(folder)
  tables = db.fingerprints()
  var drafts = List<Draft>(), finder = Finder()
  for name in tables.keys() {
    invariant every done in drafts { are_right(done.holding, tables) }
    invariant every versions: Versions {
      if table_file.reads_agree(versions) { finder.is_right(versions) }
    }

    draft = of_table(db, TableName(name), tables, edit finder) else return false
    drafts.push(draft)
  }

  for draft in drafts {
    for rule in draft.holding { print_plain(rule) }
    for rule in draft.near_misses { Console.print("# {rule.line()}") }
  }

  true
}

fn print_plain(rule: ListedRule) {
  line = rule.line()
  read_back = rule_list.read_line(line) catch _ { none }
  if read_back != rule { panic("a drafted line doesn't read back as its rule") }
  Console.print(line)
}

// Returns none if the table's profile is unfinished.
fn of_table(db: Database, name: TableName, tables: Fingerprints, edit finder: Finder) -> Draft? {
  claim if succeeds and result is some(draft) { are_right(draft.holding, tables) }
  claim every versions: Versions {
    if succeeds { finder.stays_right(old finder, versions) }
  }

  table = db.open_unchanged(name, tables).read_table()
  :current(found) = db.load_findings(name, tables) else return none
  if found.remaining_search(table, tables) is not none { return none }

  findings = found.findings_to_show(table)
  proof if found.search.is_right(table, found.settings.tolerance) {
    shown_findings_are_fit(found, findings, table)
  }

  within = of_findings(name, table, findings)
  shown = shown_references.of_table(db, tables, table, found, 0, edit finder)
  between = of_references(name, table, shown)
  Draft {
    holding: within.holding + between.holding,
    near_misses: between.near_misses + within.near_misses,
  }
}

spec fn is_right_in(rule: ListedRule, name: Str, table: Table) -> Bool {
  every tables: Fingerprints {
    every versions: Versions {
      if tables.get(name) is some(fingerprint) and versions.get(fingerprint) == table {
        is_right(rule, tables, versions)
      }
    }
  }
}

spec fn are_fit_to_draft(findings: [Finding], table: Table) -> Bool {
  every finding in findings {
    finding.is_exact(table) and if finding.is_key() { has_no_smaller_key(table, finding.rule.left) }
  }
}

proof fn shown_findings_are_fit(found: Progress, findings: [Finding], table: Table) {
  require found.search.is_right(table, found.settings.tolerance), found.shows(findings, table)
  claim are_fit_to_draft(findings, table)

  search.right_findings_hold(found.search, table, found.settings.tolerance)
}

fn of_findings(name: Str, table: Table, findings: [Finding]) -> Draft {
  claim if are_fit_to_draft(findings, table) {
    every listed in result.holding { is_right_in(listed, name, table) }
  }

  knowledge = Knowledge(findings)
  var keys = List<ListedRule>(), dependencies = List<ListedRule>(), near_misses = List<ListedRule>()
  for Finding { rule, offender_count } in findings {
    // A list has no form for the empty key of a table of fewer than two rows.
    if rule.left.is_empty() and rule.right is none { continue }

    listed = with_names(name, table, rule)
    if offender_count > 0 {
      near_misses.push(listed)
    } else if report_rules.near_miss_within(knowledge, rule) is none {
      if rule.right is none { keys.push(listed) } else { dependencies.push(listed) }
    }
  }

  for column in optional_keys.of_table(table) {
    keys.push(optional_key_with_names(name, table, column))
  }

  Draft { holding: keys + dependencies, near_misses }
}

fn optional_key_with_names(name: Str, table: Table, column: Int) -> ListedRule {
  claim if offenders.repeats_where_present(table, [column]).is_empty() {
    is_right_in(result, name, table)
  }

  ListedRule { table: name, columns: [table.columns[column].name], kind: :unique_where_present }
}

fn with_names(name: Str, table: Table, rule: Rule) -> ListedRule {
  claim if mending.fewest(table, rule.left, rule.right) == 0
      and (rule.right is not none or has_no_smaller_key(table, rule.left)) {
    is_right_in(result, name, table)
  }

  ListedRule {
    table: name,
    columns: rule.left.map(column => table.columns[column].name),
    kind: if rule.right is some(right) { :determines(table.columns[right].name) } else { :key },
  }
}

fn of_references(name: Str, table: Table, found: [ShownReference]) -> Draft {
  var draft = Draft {}
  for shown in found {
    if not shown.is_likely { continue }
    listed = reference_with_names(name, table, shown)
    if shown.holds() { draft.holding.push(listed) } else { draft.near_misses.push(listed) }
  }

  draft
}

fn reference_with_names(name: Str, table: Table, shown: ShownReference) -> ListedRule {
  claim every tables: Fingerprints {
    every versions: Versions {
      if tables.get(name) is some(fingerprint)
          and versions.get(fingerprint) == table
          and shown.is_exact(table, tables, 0, versions)
          and shown.holds() {
        is_right(result, tables, versions)
      }
    }
  }

  ListedRule {
    table: name,
    columns: [table.columns[shown.reference.column].name],
    kind: :refers_to(shown.target.table_name, [shown.target.column_name]),
  }
}
