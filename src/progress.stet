// What a profile has found out about one table so far, and how much of that a later run may trust.
import bytes { Bytes }
import ./envelope { Digest }
import ./references { Reference }
import ./search { Finding, Search }
import ./table_file { Versions }
import ./tables { Table }
import ./tolerance { Tolerance }

const label = "KSFINDS1"

pub type MaxColumns = Size where it >= 1
pub data Settings { max_columns: MaxColumns, tolerance: Tolerance }

// The fingerprint that each table in the database has now.
pub type Fingerprints = Map<Text, Digest>

// All the references to one table, as it was when it had this fingerprint.
pub data Links { fingerprint: Digest, references: List<Reference> }

// `links` has an entry for each table that has been searched for references. They depend on the
// table's name as well as its rows, since a column isn't compared with itself. Only files from
// before `table_name` was saved lack it.
pub data Progress {
  fingerprint: Digest,
  settings: Settings,
  search: Search = Search {},
  links: Map<Text, Links> = Map(),
  table_name: Text? = none,
}

pub Progress is Bytes { is_saved = true }

// The findings for the table `name` are what a check of every row would give, as far as they go,
// for the tables whose fingerprints they carry.
pub spec fn Progress.is_right(self, name: Str, versions: Versions) -> Bool {
  (@table_name else name) == name
    and versions.get(@fingerprint) is some(table)
    and @search.is_right(table, @settings.tolerance)
    and every target, links in @links {
      versions.get(links.fingerprint) is some(to)
        and references.are_the_references(
          links.references,
          table,
          to,
          target == name,
          @settings.tolerance,
        )
    }
}

// What the claims about a whole run take for granted: that tables were read as they were stored,
// and that any findings which were read had been saved by a run that kept those claims.
pub spec fn is_disk_faithful(versions: Versions) -> Bool {
  table_file.reads_agree(versions) and every keep_current(saved, name, _) returned _ {
    saved.is_right(saved.table_name else name, versions)
  }
}

pub type Saved = nothing | damaged | misplaced | outdated | current(Progress)

pub fn Progress.encode(self) -> List<u8> { envelope.wrap(label, bytes.encode(self)) }

// Reads what was saved for the table `name`, without whatever a change has put in doubt.
pub fn decode(saved: [u8], name: Str, tables: Fingerprints) -> Saved {
  claim if result is :current(progress) { is_current(progress, name, tables) }
  claim every versions: Versions {
    if is_disk_faithful(versions) and result is :current(progress) {
      progress.is_right(name, versions)
    }
  }

  contents = envelope.unwrap(label, saved) else return :damaged
  progress = bytes.try_decode<Progress>(contents) else return :damaged
  keep_current(progress, name, tables)
}

pub proof fn findings_read_back(progress: Progress, name: Str, tables: Fingerprints) {
  require is_current(progress, name, tables)
  claim decode(progress.encode(), name, tables) is :current(read) and read == progress
}

// The findings aren't another table's, and every table that they're about is as it was when they
// were found.
pub spec fn is_current(progress: Progress, name: Str, tables: Fingerprints) -> Bool {
  (progress.table_name else name) == name
    and tables.get(name) == progress.fingerprint
    and every target, links in progress.links { tables.get(target) == links.fingerprint }
}

fn keep_current(take progress: Progress, name: Str, tables: Fingerprints) -> Saved {
  claim if result is :current(kept) { is_current(kept, name, tables) }
  claim every versions: Versions {
    if progress.is_right(progress.table_name else name, versions) and result is :current(kept) {
      kept.is_right(name, versions)
    }
  }

  // Nothing is discarded without cause.
  claim if (old progress.table_name else name) == name
      and tables.get(name) == old progress.fingerprint {
    result is :current(kept)
      and kept.search == old progress.search
      and every target, links in old progress.links {
        if tables.get(target) == links.fingerprint { kept.links.get(target) == links }
      }
  }

  if progress.table_name is some(owner) and owner != name { return :misplaced }
  if tables.get(name) != progress.fingerprint { return :outdated }
  progress.links.retain((target, links) => tables.get(target) == links.fingerprint)
  :current(progress)
}

// An earlier profile may have gone further than the last one was asked to, so this leaves out the
// findings that have too many columns.
pub fn Progress.findings_where(self, is_wanted: fn(Finding) -> Bool) -> List<Finding> {
  @search.findings.filter(
    finding => finding.rule.left.size <= @settings.max_columns and is_wanted(finding)
  )
}

pub fn Progress.is_search_finished(self, column_count: Size) -> Bool {
  @search.is_finished(column_count, @settings.max_columns)
}

pub spec fn Progress.is_finished(self, table: Table, tables: Fingerprints) -> Bool {
  @is_search_finished(table.columns.size) and every name, _ in tables { @links.has(name) }
}

// What a profile searches for, in order.
pub type Stage = rules | references

// Returns none if the profile is finished.
pub fn Progress.remaining_search(self, table: Table, tables: Fingerprints) -> Stage? {
  claim (result is none) == @is_finished(table, tables)

  if not @is_search_finished(table.columns.size) { return :rules }
  if not @unsearched_tables(tables).is_empty() { return :references }
  none
}

pub fn Progress.unsearched_tables(self, tables: Fingerprints) -> List<Text> {
  tables.keys().filter(name => not @links.has(name))
}
