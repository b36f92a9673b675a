// The `rules` command. It drafts a list of rules from the saved findings, in the report's order,
// and leaves out whatever the report says is perhaps by chance.
import ./column_matching { Finder }
import ./database { Database, TableName }
import ./mending
import ./optional_keys
import ./outline { Entry, Section }
import ./progress { Fingerprints }
import ./rule_list { ListedRule }
import ./search { Finding }
import ./shown_references { ShownReference }
import ./table_file { Versions }
import ./table_rules { Rule }
import ./tables { Table }
import ./verdicts

data Draft { holding: List<ListedRule> = [], near_misses: List<ListedRule> = [] }

// A name stands for just one column. An import refuses a dump that repeats one.
spec fn are_names_distinct(versions: Versions) -> Bool {
  every _, table in versions { table.columns.all_distinct(column => column.name) }
}

// No row breaks the rule, as `check` counts them, and if it's a key, it contains no smaller one.
pub spec fn is_right(rule: ListedRule, tables: Fingerprints, versions: Versions) -> Bool {
  opaque
  if are_names_distinct(versions) {
    verdicts.count_in(rule, tables, versions) == 0
      and tables.get(rule.table) is some(fingerprint)
      and versions.get(fingerprint) is some(table)
      and if rule.kind is :key {
        outline.has_no_smaller_key(table, rule.columns.map(name => table.index_of(name)))
      }
  }
}

spec fn Draft.has_right_plain_lines(self, tables: Fingerprints, versions: Versions) -> Bool {
  opaque
  every rule in @holding { is_right(rule, tables, versions) }
}

// Prints nothing, and returns false, unless every table's profile is finished.
pub fn print(folder: Path) -> Bool {
  db = database.open_to_read(folder)
  tables = db.fingerprints()
  var drafts = List<Draft>(), finder = Finder()
  for name in tables.keys() {
    invariant every versions: Versions {
      if progress.is_disk_faithful(versions) {
        every done in drafts { done.has_right_plain_lines(tables, versions) }
      }
    }

    invariant every versions: Versions {
      if table_file.reads_agree(versions) { finder.is_right(versions) }
    }

    draft = of_table(db, TableName(name), tables, edit finder) else return false
    drafts.push(draft)
  }

  for draft in drafts {
    for rule in draft.holding { print_plain(rule) }
    for rule in draft.near_misses { Console.print("# {rule.line()}") }
  }

  true
}

fn print_plain(rule: ListedRule) {
  line = rule.line()
  read_back = rule_list.read_line(line) catch _ { none }
  if read_back != rule { panic("a drafted line doesn't read back as its rule") }
  Console.print(line)
}

// Returns none if the table's profile is unfinished.
fn of_table(db: Database, name: TableName, tables: Fingerprints, edit finder: Finder) -> Draft? {
  claim every versions: Versions {
    if succeeds
        and result is some(draft)
        and progress.is_disk_faithful(versions)
        and (old finder).is_right(versions) {
      draft.has_right_plain_lines(tables, versions)
    }
  }

  claim every versions: Versions {
    if succeeds { finder.stays_right(old finder, versions) }
  }

  table = db.open_unchanged(name, tables).read_table()
  :current(found) = db.load_findings(name, tables) else return none
  if found.remaining_search(table, tables) is not none { return none }

  var draft = Draft {}
  prove every versions: Versions { draft.has_right_plain_lines(tables, versions) }
  prove every versions: Versions {
    if progress.is_disk_faithful(versions) and finder.is_right(versions) {
      shown_references.can_trust(found, finder, table, tables, versions)
    }
  }

  // A draft lists no offending rows.
  outline.for_each_section(db, tables, table, found, 0, edit finder, (section, entries) => {
    prove every versions: Versions {
      if outline.are_the_keys(entries, table, found)
          or outline.are_the_dependencies(entries, table, found)
          or outline.are_holding_references(entries)
            and outline.are_exact(entries, table, tables, 0, versions) {
        are_fit_to_draft(entries, table, tables, versions)
      }
    }

    draft.add(section, entries, name, table)
  })

  draft
}

fn Draft.add(edit self, section: Section, entries: [Entry], name: Str, table: Table) {
  claim every tables: Fingerprints {
    every versions: Versions {
      if (old self).has_right_plain_lines(tables, versions)
          and tables.get(name) is some(fingerprint)
          and versions.get(fingerprint) == table
          and (section is :near_misses | :chance
            or are_fit_to_draft(entries, table, tables, versions)) {
        @has_right_plain_lines(tables, versions)
      }
    }
  }

  match section {
    :keys | :dependencies | :references => @holding.append(of_entries(name, table, entries))
    :near_misses => @near_misses.append(of_entries(name, table, entries))
    :chance => {}
  }
}

// The rule is right in any database where `name` stands for `table`.
spec fn is_right_for_table(rule: ListedRule, name: Str, table: Table) -> Bool {
  every tables: Fingerprints {
    every versions: Versions {
      if tables.get(name) is some(fingerprint) and versions.get(fingerprint) == table {
        is_right(rule, tables, versions)
      }
    }
  }
}

// Each entry is for a rule that holds, and no key or dependency contains a smaller one.
spec fn are_fit_to_draft(
  entries: [Entry],
  table: Table,
  tables: Fingerprints,
  versions: Versions,
) -> Bool {
  opaque
  every entry in entries {
    match entry {
      :firm(rule) | :doubtful(rule, _) => {
        outline.is_smallest_key(table, rule) or outline.is_smallest_dependency(table, rule)
      }
      :optional_key(column) => outline.is_optional_key_at(table, column)
      :reference(shown) => shown.holds() and shown.is_exact(table, tables, 0, versions)
      :near_miss(_) | :chance_fits(_, _) => false
    }
  }
}

fn of_entries(name: Str, table: Table, entries: [Entry]) -> List<ListedRule> {
  entries.filter_map(entry => of_entry(name, table, entry))
}

fn of_entry(name: Str, table: Table, entry: Entry) -> ListedRule? {
  match entry {
    // A list has no form for the empty key of a table of fewer than two rows.
    :firm(rule) | :near_miss(Finding { rule, .. }) => {
      if rule.left.is_empty() and rule.right is none { none } else { with_names(name, table, rule) }
    }
    :optional_key(column) => optional_key_with_names(name, table, column)
    :reference(shown) => reference_with_names(name, table, shown)
    :doubtful(_, _) | :chance_fits(_, _) => none
  }
}

fn optional_key_with_names(name: Str, table: Table, column: Int) -> ListedRule {
  claim if outline.is_optional_key_at(table, column) {
    is_right_for_table(result, name, table)
  } by {
    optional_keys.no_row_breaks(table, column)
  }

  ListedRule { table: name, columns: [table.columns[column].name], kind: :unique_where_present }
}

fn with_names(name: Str, table: Table, rule: Rule) -> ListedRule {
  claim if outline.is_smallest_key(table, rule) or outline.is_smallest_dependency(table, rule) {
    is_right_for_table(result, name, table)
  }

  proof mending.none_if_it_holds(table, rule.left, rule.right)
  ListedRule {
    table: name,
    columns: rule.left.map(column => table.columns[column].name),
    kind: if rule.right is some(right) { :determines(table.columns[right].name) } else { :key },
  }
}

fn reference_with_names(name: Str, table: Table, shown: ShownReference) -> ListedRule {
  claim every tables: Fingerprints {
    every versions: Versions {
      if tables.get(name) is some(fingerprint)
          and versions.get(fingerprint) == table
          and shown.is_exact(table, tables, 0, versions)
          and shown.holds() {
        is_right(result, tables, versions)
      }
    }
  }

  ListedRule {
    table: name,
    columns: [table.columns[shown.reference.column].name],
    kind: :refers_to(shown.target.facts.table_name, [shown.target.facts.column_name]),
  }
}
