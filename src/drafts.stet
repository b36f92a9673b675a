// Drafts a list of rules from the saved findings, in the report's order. It leaves out whatever the
// report says is perhaps by chance.
import ./database { Database, TableName }
import ./progress { Fingerprints, Progress }
import ./report
import ./report_references
import ./report_rules
import ./rule_list { ListedRule }
import ./rules { Rule }
import ./search { Finding, Knowledge }
import ./tables { Table }

data Draft { holding: List<ListedRule> = [], near_misses: List<ListedRule> = [] }

// Prints nothing, and returns false, unless every table's profile is finished.
pub fn print(folder: Path) -> Bool {
  db = database.open_to_read(folder)
  tables = db.fingerprints()
  var drafts = List<Draft>()
  for name in tables.keys() {
    draft = of_table(db, TableName(name), tables) else return false
    drafts.push(draft)
  }

  for draft in drafts {
    for rule in draft.holding { Console.print(rule.line()) }
    for rule in draft.near_misses { Console.print("# {rule.line()}") }
  }

  true
}

// Returns none if the table's profile is unfinished.
fn of_table(db: Database, name: TableName, tables: Fingerprints) -> Draft? {
  table = db.open_unchanged(name, tables).read_table()
  :current(found) = db.load_findings(name, tables) else return none
  if report.remaining_work(table, found, tables) is not none { return none }

  within = of_findings(name, table, found.findings_to_show())
  between = of_references(db, tables, name, table, found)
  Draft {
    holding: within.holding + between.holding,
    near_misses: between.near_misses + within.near_misses,
  }
}

fn of_findings(name: Str, table: Table, findings: [Finding]) -> Draft {
  knowledge = Knowledge(findings)
  var keys = List<ListedRule>(), dependencies = List<ListedRule>(), near_misses = List<ListedRule>()
  for Finding { rule, offender_count } in findings {
    // A list has no form for the empty key of a table of fewer than two rows.
    if rule.left.is_empty() and rule.right is none { continue }

    listed = with_names(name, table, rule)
    if offender_count > 0 {
      near_misses.push(listed)
    } else if report_rules.near_miss_within(knowledge, rule) is none {
      if rule.right is none { keys.push(listed) } else { dependencies.push(listed) }
    }
  }

  Draft { holding: keys + dependencies, near_misses }
}

fn with_names(name: Str, table: Table, rule: Rule) -> ListedRule {
  ListedRule {
    table: name,
    columns: rule.left.map(column => table.columns[column].name),
    kind: if rule.right is some(right) { :determines(table.columns[right].name) } else { :key },
  }
}

fn of_references(
  db: Database,
  tables: Fingerprints,
  name: Str,
  table: Table,
  found: Progress,
) -> Draft {
  var draft = Draft {}
  for target in found.links.keys().sorted() {
    references = found.links[target].references
    if references.is_empty() { continue }
    file = db.open_unchanged(TableName(target), tables)
    for reference in references {
      holds = reference.offender_count == 0
      rows = if holds { [] } else { report_references.offending_rows(table, file, reference) }
      if not report_references.is_likely(table, target, file, reference, rows) { continue }

      listed = ListedRule {
        table: name,
        columns: [table.columns[reference.column].name],
        kind: :refers_to(target, [file.summary(reference.target_column).name]),
      }

      if holds { draft.holding.push(listed) } else { draft.near_misses.push(listed) }
    }
  }

  draft
}
