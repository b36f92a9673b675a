// A database is a folder, with a file for each table in tables/, and one for what's known about it
// in findings/. Runs that only read the tables share a lock on the folder, so that they see the
// same tables from start to end. A file is only ever replaced whole.
//
// A user's own folder may have a tables/ or a findings/ too, so the first import leaves a mark.
import file_trees
import io
import ./progress { Fingerprints, Progress, Saved }
import ./table_file { TableFile, Versions, reads_agree }
import ./tables { Table }

// A table's name is its file's name. Names that begin with a dot are left to unfinished saves.
pub type TableName = Text
  where is_table_name(it), "can't be empty, begin with a dot, or have a slash or control character"

fn is_table_name(name: Str) -> Bool {
  not name.is_empty()
    and not name.starts_with(".")
    and name.chars.all(c => c != '/' and not c.is_unsafe_to_print())
}

pub type NotFound = database(Text) | table(Text)

// The folder isn't a database, and its tables/ or findings/ has something in it.
pub data Occupied { folder: Text }

pub type Database { folder: Path, lock: io.Lock }

pub fn open_to_read(folder: Path) -> Database { open(folder, is_shared: true) }

fn open(folder: Path, is_shared: Bool) -> Database {
  not_found = NotFound.database(folder.display())
  if not is_folder("{folder}/tables") { fail not_found }
  lock = io.lock("{folder}/", shared: is_shared)
  if not is_database(folder) { fail not_found }
  Database { folder, lock }
}

// One that was made before there were marks is known by its tables. Lock the folder first, or a
// drop could mark it and remove its last table between the two looks.
fn is_database(folder: Path) -> Bool {
  is_folder(mark_path(folder)) or names_in("{folder}/tables").any(name => {
    is_table_name(name) and table_file.has_sound_header("{folder}/tables/{name}")
  })
}

// The mark is an empty folder, since that's made in one step: a kill can't leave part of one, to be
// taken for a file of the user's. It's in tables/, where the name is known to be free, and it stays
// when findings/ is removed.
fn mark_path(folder: Path) -> Path { "{folder}/tables/.keyscan-database" }

fn mark(folder: Path) {
  io.make_folders("{folder}/tables")  // This syncs it, even if a killed import made it.
  io.make_folders(mark_path(folder))
}

// Lets an import fail before it has read its dump. `save_table` checks again.
pub fn check_can_import(folder: Path) {
  if not is_folder(folder) { return }
  _lock = io.lock("{folder}/", shared: true)
  fail_if_occupied(folder)
}

fn fail_if_occupied(folder: Path) {
  if not is_database(folder) and not is_vacant(folder) {
    fail Occupied { folder: folder.display() }
  }
}

fn is_vacant(folder: Path) -> Bool {
  names_in("{folder}/tables").is_empty() and names_in("{folder}/findings").is_empty()
}

// Whether the file is one that the database's commands may replace or remove. `io.is_within` won't
// do, since it's denied the full path of a file such as /dev/fd/3.
pub fn owns(folder: Path, file: Path) -> Bool {
  ["tables", "findings"].any(kind => {
    names_in("{folder}/{kind}").any(name => io.is_same_file(file, "{folder}/{kind}/{name}"))
  })
}

// Makes the database if it's new, and replaces any table of that name.
pub fn save_table(folder: Path, name: TableName, table: Table) {
  io.make_folders(folder)
  database = Database { folder, lock: io.lock("{folder}/") }
  fail_if_occupied(folder)
  mark(folder)
  table_file.save(database.table_path(name), table)
}

pub fn drop_table(folder: Path, name: TableName) {
  database = open(folder, is_shared: false)

  // One that has no mark yet may be about to lose its last sound table. But a full disk mustn't
  // stop a drop, which is how a user makes room.
  mark(folder) catch io.Error { reason: :full, .. } {}

  was_there = io.exists(database.table_path(name))
  io.remove(database.table_path(name))

  // Even if the table was gone, a drop that was killed may have left its findings.
  io.remove(database.findings_path(name))
  remove_unfinished_saves("{folder}/tables")
  remove_unfinished_saves("{folder}/findings")
  if not was_there { fail NotFound.table(name) }
}

// A save that's killed leaves a hidden file, which would stay until that name was saved again.
// `file_changes.remove_temps` won't do, since it takes some names that a table may have.
fn remove_unfinished_saves(folder: Path) {
  for name in names_in(folder) {
    if file_trees.is_unfinished(name) and not is_table_name(name) { io.remove("{folder}/{name}") }
  }
}

fn is_folder(path: Path) -> Bool { io.stat(path)?.kind is some(:folder) }

fn names_in(folder: Path) -> List<Text> {
  io.list_names(folder) catch io.Error { reason: :missing, .. } { [] }
}

// In order.
pub fn Database.table_names(self) -> List<TableName> {
  io.list_names("{@folder}/tables").filter_map(name => TableName.of(name))
}

pub fn Database.open_table(self, name: TableName) -> TableFile {
  table_file.open(@table_path(name)) catch io.Error { reason: :missing, .. } {
    fail NotFound.table(name)
  }
}

pub fn Database.fingerprints(self) -> Fingerprints {
  Map.of(@table_names(), name => (Text(name), @open_table(name).fingerprint))
}

// The lock doesn't stop another program, such as one that restores a backup, from replacing a
// table. Findings about one version must never be saved or shown as another's.
pub fn Database.open_unchanged(self, name: TableName, tables: Fingerprints) -> TableFile {
  claim if succeeds { tables.get(name) == result.fingerprint }
  claim every versions: Versions {
    if succeeds and reads_agree(versions) { result.is_in(versions) }
  }

  file = @open_table(name)
  if tables.get(name) != file.fingerprint { fail io.error(@table_path(name), :changed) }
  file
}

// Profiles take turns, so that one can't save over the other's progress. A report needs no turn.
pub fn Database.lock_findings(self) -> io.Lock {
  io.make_folders("{@folder}/findings")
  io.lock("{@folder}/findings/")
}

pub fn Database.load_findings(self, name: TableName, tables: Fingerprints) -> Saved {
  claim if succeeds and result is :current(found) { progress.is_current(found, name, tables) }
  claim every versions: Versions {
    if succeeds and progress.is_disk_faithful(versions) and result is :current(found) {
      found.is_right(name, versions)
    }
  }

  saved = io.read(@findings_path(name)) catch io.Error { reason: :missing, .. } { return :nothing }
  progress.decode(saved, name, tables)
}

pub fn Database.save_findings(self, name: TableName, findings: Progress) {
  io.save(@findings_path(name), findings.encode())
}

fn Database.findings_path(self, name: TableName) -> Path { "{@folder}/findings/{name}" }
fn Database.table_path(self, name: TableName) -> Path { "{@folder}/tables/{name}" }
