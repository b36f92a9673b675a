// Adds to each saved reference what a report or a draft needs: its target's name, its offending
// rows, and whether it's likely.
import ./column_matching { Finder }
import ./database { Database, TableName }
import ./likelihood { TargetFacts }
import ./progress { Fingerprints, Progress }
import ./references { Reference, unmatched_rows }
import ./table_file { ColumnSummary, TableFile, Versions }
import ./tables { Table }

pub data ShownTarget { facts: TargetFacts, repeat_count: Size }

// A table may have very many references. So they share their targets, and `listed_rows` has only as
// many of the offending rows as will be listed.
pub data ShownReference {
  reference: Reference,
  target: Frozen<ShownTarget>,
  listed_rows: List<Int>,
  is_likely: Bool,
}

pub fn ShownReference.holds(self) -> Bool { @reference.offender_count == 0 }

// Its count and its rows are exact for `table`, and for the table and column that it names.
pub spec fn ShownReference.is_exact(
  self,
  table: Table,
  tables: Fingerprints,
  rows_to_list: Size,
  versions: Versions,
) -> Bool {
  opaque
  Reference { column, target_column, offender_count } = @reference
  tables.get(@target.facts.table_name) is some(fingerprint)
    and versions.get(fingerprint) is some(to)
    and @reference.is_exact(table, to)
    and @target.facts.column_name == to.columns[target_column].name
    and @listed_rows.size == min(offender_count, rows_to_list)
    and @listed_rows.is_prefix_of(unmatched_rows(table.columns[column], to.columns[target_column]))
}

// The references that only fit, perhaps by chance, are kept apart, or they would bury the likely
// ones. `fitting` has a list for each column. Every list is in the order of the targets' names.
pub data SortedReferences {
  likely: List<ShownReference> = [],
  nearly_likely: List<ShownReference> = [],
  fitting: List<List<ShownReference>>,
  nearly_fitting: List<ShownReference> = [],
}

// The references that hold are apart from the near misses, and each column's list has only its own.
pub spec fn SortedReferences.are_in_place(self) -> Bool {
  (every shown in @likely { shown.reference.offender_count == 0 })
    and (every shown in @nearly_likely { shown.reference.offender_count > 0 })
    and (every shown in @nearly_fitting { shown.reference.offender_count > 0 })
    and every column, list in @fitting { all_hold_from(list, column) }
}

pub spec fn all_hold_from(list: [ShownReference], column: Int) -> Bool {
  every shown in list {
    shown.reference.offender_count == 0 and shown.reference.column == column
  }
}

pub spec fn SortedReferences.are_exact(
  self,
  table: Table,
  tables: Fingerprints,
  rows_to_list: Size,
  versions: Versions,
) -> Bool {
  (every shown in @likely { shown.is_exact(table, tables, rows_to_list, versions) })
    and (every shown in @nearly_likely { shown.is_exact(table, tables, rows_to_list, versions) })
    and (every shown in @nearly_fitting { shown.is_exact(table, tables, rows_to_list, versions) })
    and every list in @fitting {
      every shown in list { shown.is_exact(table, tables, rows_to_list, versions) }
    }
}

fn SortedReferences.add(edit self, take shown: ShownReference) {
  claim if (old self).are_in_place() { @are_in_place() }

  match (shown.is_likely, shown.holds()) {
    (true, true) => @likely.push(shown)
    (true, false) => @nearly_likely.push(shown)
    (false, true) => @fitting[shown.reference.column].push(shown)
    (false, false) => @nearly_fitting.push(shown)
  }
}

pub fn of_table(
  db: Database,
  tables: Fingerprints,
  table: Table,
  progress: Progress,
  rows_to_list: Size,
  edit finder: Finder,
) -> SortedReferences {
  claim if succeeds { result.are_in_place() }
  claim every versions: Versions {
    if succeeds and versions.get(progress.fingerprint) == table {
      finder.stays_right(old finder, versions)
    }
  }

  claim every versions: Versions {
    if succeeds and can_trust(progress, old finder, table, tables, versions) {
      result.are_exact(table, tables, rows_to_list, versions)
    }
  }

  var sorted = SortedReferences { fitting: table.columns.map(_ => List<ShownReference>()) }
  for name in progress.links.keys().sorted() {
    invariant every versions: Versions {
      if versions.get(progress.fingerprint) == table { finder.stays_right(old finder, versions) }
    }

    saved = progress.links[name].references
    if saved.is_empty() { continue }
    file = db.open_unchanged(TableName(name), tables)
    var targets = Map<Int, Frozen<ShownTarget>>()
    for reference in saved {
      invariant every column, known in targets {
        known.facts.table_name == name
          and file.summaries().get(column)?.name == known.facts.column_name
      }

      invariant every versions: Versions {
        if versions.get(progress.fingerprint) == table { finder.stays_right(old finder, versions) }
      }

      rows = if reference.offender_count > 0 {
        finder.offending_rows(table, progress.fingerprint, file, reference)
      } else {
        []
      }

      at = reference.target_column
      target = targets.get_or_insert_by(at, () => Frozen.of(target_in(file, name, at)))
      sorted.add(show(table, reference, target, rows, rows_to_list))
    }
  }

  sorted
}

// The saved references are exact for today's tables, and so is what the Finder remembers.
pub spec fn can_trust(
  progress: Progress,
  finder: Finder,
  table: Table,
  tables: Fingerprints,
  versions: Versions,
) -> Bool {
  table_file.reads_agree(versions)
    and finder.is_right(versions)
    and versions.get(progress.fingerprint) == table
    and every name, links in progress.links {
      tables.get(name) == links.fingerprint
        and versions.get(links.fingerprint) is some(to)
        and every reference in links.references { reference.is_exact(table, to) }
    }
}

fn target_in(file: TableFile, table_name: Str, column: Int) -> ShownTarget {
  ColumnSummary { name, value_count, .. } = file.summary(column)
  facts = TargetFacts { table_name, column_name: name, value_count }
  ShownTarget { facts, repeat_count: references.repeat_count(file, column) }
}

fn show(
  table: Table,
  reference: Reference,
  target: Frozen<ShownTarget>,
  offending_rows: [Int],
  rows_to_list: Size,
) -> ShownReference {
  ShownReference {
    reference,
    target,
    listed_rows: offending_rows.first_items(rows_to_list),
    is_likely: likelihood.is_likely(table.columns[reference.column], offending_rows, target.facts),
  }
}
