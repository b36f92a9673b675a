// What a profile has found out about one table so far, and how much of that a later run may trust.
import bytes { Bytes }
import ./envelope { Digest }
import ./references { Reference }
import ./search { Search }
import ./tolerance { Tolerance }

const label = "KSFINDS1"

pub type MaxColumns = Size where it >= 1
pub data Settings { max_columns: MaxColumns, tolerance: Tolerance }

// The fingerprint that each table in the database has now.
pub type Fingerprints = Map<Text, Digest>

// All the references to one table, as it was when it had this fingerprint.
pub data Links { fingerprint: Digest, references: List<Reference> }

// `links` has an entry for each table that has been searched for references.
pub data Progress {
  fingerprint: Digest,
  settings: Settings,
  search: Search = Search {},
  links: Map<Text, Links> = Map(),
}

pub Progress is Bytes { is_saved = true }

pub type Saved = nothing | damaged | outdated | current(Progress)

pub fn Progress.encode(self) -> List<u8> { envelope.wrap(label, bytes.encode(self)) }

// Reads what was saved for the table `name`, without whatever a change has put in doubt.
pub fn decode(saved: [u8], name: Str, tables: Fingerprints) -> Saved {
  claim if result is :current(progress) { is_current(progress, name, tables) }

  contents = envelope.unwrap(label, saved) else return :damaged
  progress = bytes.try_decode<Progress>(contents) else return :damaged
  keep_current(progress, name, tables)
}

// Every table that the findings are about is as it was when they were found.
pub spec fn is_current(progress: Progress, name: Str, tables: Fingerprints) -> Bool {
  tables.get(name) == progress.fingerprint
    and every target, links in progress.links { tables.get(target) == links.fingerprint }
}

fn keep_current(take progress: Progress, name: Str, tables: Fingerprints) -> Saved {
  claim if result is :current(kept) { is_current(kept, name, tables) }

  // Nothing is discarded without cause.
  claim if tables.get(name) == old progress.fingerprint {
    result is :current(kept)
      and kept.search == old progress.search
      and every target, links in old progress.links {
        if tables.get(target) == links.fingerprint { kept.links.get(target) == links }
      }
  }

  if tables.get(name) != progress.fingerprint { return :outdated }
  progress.links.retain((target, links) => tables.get(target) == links.fingerprint)
  :current(progress)
}

pub fn Progress.is_search_finished(self, column_count: Size) -> Bool {
  @search.is_finished(column_count, @settings.max_columns)
}

pub fn Progress.unsearched_tables(self, tables: Fingerprints) -> List<Text> {
  tables.keys().filter(name => not @links.has(name))
}
