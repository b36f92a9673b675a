// Adds to each saved reference what a report or a draft needs: its target's name, its offending
// rows, and whether it's likely.
import ./column_matching { Finder }
import ./database { Database, TableName }
import ./likelihood { TargetFacts }
import ./progress { Fingerprints, Progress }
import ./references { Reference, unmatched_rows }
import ./table_file { TableFile, Versions }
import ./tables { Table }

// `listed_rows` has only the first of the offending rows, since a table may have very many near
// misses.
pub data ShownReference {
  reference: Reference,
  target: TargetFacts,
  target_repeats: Size,
  listed_rows: List<Int>,
  is_likely: Bool,
}

pub fn ShownReference.holds(self) -> Bool { @reference.offender_count == 0 }

// Its count and its rows are exact for `table`, and for the table and column that it names.
pub spec fn ShownReference.is_exact(
  self,
  table: Table,
  tables: Fingerprints,
  rows_to_list: Size,
  versions: Versions,
) -> Bool {
  opaque
  Reference { column, target_column, offender_count } = @reference
  tables.get(@target.table_name) is some(fingerprint)
    and versions.get(fingerprint) is some(to)
    and @reference.is_exact(table, to)
    and @target.column_name == to.columns[target_column].name
    and @listed_rows.size == min(offender_count, rows_to_list)
    and @listed_rows.is_prefix_of(unmatched_rows(table.columns[column], to.columns[target_column]))
}

// In the order of their target tables' names.
pub fn of_table(
  db: Database,
  tables: Fingerprints,
  table: Table,
  progress: Progress,
  rows_to_list: Size,
  edit finder: Finder,
) -> List<ShownReference> {
  claim every versions: Versions {
    if succeeds and versions.get(progress.fingerprint) == table {
      finder.stays_right(old finder, versions)
    }
  }

  claim every versions: Versions {
    if succeeds and can_trust(progress, old finder, table, tables, versions) {
      every shown in result { shown.is_exact(table, tables, rows_to_list, versions) }
    }
  }

  var found = List<ShownReference>()
  for name in progress.links.keys().sorted() {
    invariant every versions: Versions {
      if versions.get(progress.fingerprint) == table { finder.stays_right(old finder, versions) }
    }

    saved = progress.links[name].references
    if saved.is_empty() { continue }
    file = db.open_unchanged(TableName(name), tables)
    for reference in saved {
      invariant every versions: Versions {
        if versions.get(progress.fingerprint) == table { finder.stays_right(old finder, versions) }
      }

      rows = if reference.offender_count > 0 {
        finder.offending_rows(table, progress.fingerprint, file, reference)
      } else {
        []
      }

      found.push(describe(table, name, file, reference, rows, rows_to_list))
    }
  }

  found
}

// The saved references are exact for today's tables, and so is what the Finder remembers.
spec fn can_trust(
  progress: Progress,
  finder: Finder,
  table: Table,
  tables: Fingerprints,
  versions: Versions,
) -> Bool {
  table_file.reads_agree(versions)
    and finder.is_right(versions)
    and versions.get(progress.fingerprint) == table
    and every name, links in progress.links {
      tables.get(name) == links.fingerprint
        and versions.get(links.fingerprint) is some(to)
        and every reference in links.references { reference.is_exact(table, to) }
    }
}

// `file` has the table named `target_name`.
fn describe(
  table: Table,
  target_name: Str,
  file: TableFile,
  reference: Reference,
  offending_rows: [Int],
  rows_to_list: Size,
) -> ShownReference {
  claim every tables: Fingerprints {
    every versions: Versions {
      if tables.get(target_name) == file.fingerprint
          and file.is_in(versions)
          and reference.is_exact(table, versions[file.fingerprint])
          and column_matching.are_the_offenders(offending_rows, table, file, reference, versions) {
        result.is_exact(table, tables, rows_to_list, versions)
      }
    }
  }

  summary = file.summary(reference.target_column)
  target = TargetFacts {
    table_name: target_name,
    column_name: summary.name,
    value_count: summary.value_count,
  }

  is_likely = likelihood.is_likely(table.columns[reference.column], offending_rows, target)
  ShownReference {
    reference,
    target,
    target_repeats: references.repeat_count(file, reference.target_column),
    listed_rows: offending_rows.first_items(rows_to_list),
    is_likely,
  }
}
