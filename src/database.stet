// A database is a folder, with a file for each table in tables/. Runs that only read the tables
// share a lock on it, so that they see the same tables from start to end.
import io
import ./table_file { TableFile }
import ./tables { Table }

// A table's name is its file's name. Names that begin with a dot are left to unfinished saves.
pub type TableName = Text
  where is_table_name(it), "can't be empty, begin with a dot, or have a slash or control character"

fn is_table_name(name: Str) -> Bool {
  not name.is_empty()
    and not name.starts_with(".")
    and name.chars.all(c => c != '/' and not c.is_unsafe_to_print())
}

pub type NotFound = database(Text) | table(Text)

pub type Database { folder: Path, lock: io.Lock }

pub fn open_to_read(folder: Path) -> Database { open(folder, is_shared: true) }

fn open(folder: Path, is_shared: Bool) -> Database {
  if not io.exists("{folder}/tables") { fail NotFound.database(folder.display()) }
  Database { folder, lock: io.lock("{folder}/", shared: is_shared) }
}

// Makes the database if it's new, and replaces any table of that name.
pub fn save_table(folder: Path, name: TableName, table: Table) {
  io.make_folders("{folder}/tables")
  database = open(folder, is_shared: false)
  table_file.save(database.table_path(name), table)
}

pub fn drop_table(folder: Path, name: TableName) {
  database = open(folder, is_shared: false)
  if not io.exists(database.table_path(name)) { fail NotFound.table(name) }
  io.remove(database.table_path(name))
}

// In order.
pub fn Database.table_names(self) -> List<TableName> {
  io.list_names("{@folder}/tables").filter_map(name => TableName.of(name))
}

pub fn Database.open_table(self, name: TableName) -> TableFile {
  table_file.open(@table_path(name)) catch io.Error { reason: :missing, .. } {
    fail NotFound.table(name)
  }
}

fn Database.table_path(self, name: TableName) -> Path { "{@folder}/tables/{name}" }
