// The command line of keyscan. README.md describes it.
import cli
import csv
import io
import streams
import system
import ./checker
import ./column_matching
import ./database { TableName }
import ./display
import ./drafts
import ./dumps
import ./outline
import ./profiler
import ./progress { MaxColumns, Settings }
import ./report
import ./table_file { Versions }
import ./tables { Table }
import ./tolerance { Tolerance }
import ./verdicts

const unfinished_exit_code: u8 = 3
const broken_exit_code: u8 = 4
const lost_output_exit_code: u8 = 101

// Whenever a profile saves, and so wherever it's killed, the findings are right for the tables
// whose fingerprints they carry.
claim before database.Database.save_findings(_, name, findings) {
  every versions: Versions {
    if progress.is_disk_faithful(versions) { findings.is_right(name, versions) }
  }
}

// Each section of a report is right for the table that it has just read.
claim before report.print_section(section, entries, table, rows_to_list) {
  last database.Database.fingerprints returned current
    and last table_file.TableFile.read_table returned stored
    and last database.Database.load_findings returned :current(found)
    and table == stored
    and every versions: Versions {
      if progress.is_disk_faithful(versions) {
        match section {
          :keys => outline.are_the_keys(entries, table, found)
          :dependencies => outline.are_the_dependencies(entries, table, found)
          :references | :near_misses | :chance => {
            outline.are_exact(entries, table, current, rows_to_list, versions)
          }
        }
      }
    }
}

// Whatever was saved, no optional key is left out, and no near miss is among the references that
// hold.
claim before report.print_section(section, entries, table, _) {
  match section {
    :keys => outline.has_every_optional_key(entries, table)
    :references => outline.are_holding_references(entries)
    :near_misses | :chance => outline.all_chance_fits_hold(entries)
    :dependencies => true
  }
}

// What a report or a draft remembers of the tables is true whenever it's used.
claim before column_matching.Finder.offending_rows(finder, table, fingerprint, _, _) {
  every versions: Versions {
    if table_file.reads_agree(versions) {
      finder.is_right(versions) and versions.get(fingerprint) == table
    }
  }
}

// A check counts exactly the rows that break each rule, in the tables that the rule names.
claim before checker.print_verdict(rule, verdict, _, _) {
  last checker.read_list returned list and every versions: Versions {
    if table_file.reads_agree(versions) {
      verdicts.count_in(rule, list.tables, versions) == verdict.offender_count()
    }
  }
}

// By that same count, every rule that's drafted as a plain line holds. No key among them contains a
// smaller one, ordinary or optional.
claim before drafts.print_plain(rule) {
  last database.Database.fingerprints returned current and every versions: Versions {
    if progress.is_disk_faithful(versions) { drafts.is_right(rule, current, versions) }
  }
}

// Nothing is saved or removed until the folder has been found to be a database, or, by an import,
// to have nothing in the way of one.
claim before io.remove(_, _) { last database.is_database returned true }
claim before database.Database.save_findings(_, _, _) { last database.is_database returned true }

claim before database.mark(folder) {
  last database.is_database(folder) returned true or last database.is_vacant(folder) returned true
}

claim before table_file.save(_, _) { database.mark returned _ }

claim never uses files except [
  files.read,
  io.lock,
  io.make_folders,
  table_file.save,
  database.drop_table,
  database.Database.save_findings,
]

// Finds the keys, dependent columns and references in an undocumented database.
type Command =
  // store a CSV file, or standard input, as a table, in place of any of that name
  | import(db: cli.File, table: TableName, file: cli.File?, ImportOptions)
  | export(db: cli.File, table: TableName)  // print a table as CSV
  | drop(db: cli.File, table: TableName)    // remove a table
  | tables(db: cli.File)                    // list the tables and their columns
  | profile(db: cli.File, ProfileOptions)   // search for rules, from where the last run stopped
  | report(db: cli.File, ReportOptions)     // print the rules and near misses that have been found
  | rules(db: cli.File)                     // draft a list of rules from what has been found
  // check a list of rules, from a file or standard input, against the tables
  | check(db: cli.File, file: cli.File?, CheckOptions)

data ImportOptions {
  separator: Separator = :comma,  // what's between the cells
}

table Separator | byte: csv.Separator {
  comma         | ','
  semicolon     | ';'
  tab           | '\t'
  pipe          | '|'
}

data ProfileOptions {
  max_columns: MaxColumns = 3,  // the most columns in a key, or on the left of a dependency
  tolerance: Tolerance = 1,     // the percentage of rows that may break a near miss
  save_every: Duration = 1s,    // how often to save the progress
}

data ReportOptions {
  rows: Size = 10,  // the most offending rows to list for each near miss
  all_rows: Bool,   // list every offending row
}

data CheckOptions {
  rows: Size = 10,  // the most offending rows to list for each broken rule
  all_rows: Bool,   // list every offending row
}

Command is cli.Cli
ProfileOptions is cli.Cli { tolerance as "--tolerance PERCENT" }
ImportOptions is cli.Cli { separator as "--separator" }

fn read_dump(file: cli.File?, separator: Separator) -> Table {
  var input = io.reader_or_stdin(file?.path()), reader = dumps.Reader(separator.byte)
  var lines = streams.LineReader.new(Size.largest())
  loop {
    has_line = lines.next(() => input.next()) catch streams.LineTooLong(_) {
      panic("lines have no limit")
    }

    if not has_line { break }
    reader.add_line(lines.line_with_ending())
  }

  reader.finish()
}

data DumpInDatabase { path: Text }

fn import_table(folder: Path, name: TableName, file: cli.File?, options: ImportOptions) {
  database.check_can_import(folder)
  if file is some(dump) and database.owns(folder, dump.path()) {
    fail DumpInDatabase { path: dump.path().display() }
  }

  table = read_dump(file, options.separator)
  database.save_table(folder, name, table)
  Console.print("{name}: imported {table.row_count.with_noun("row")}")
}

fn export_table(folder: Path, name: TableName) {
  table = database.open_to_read(folder).open_table(name).read_table()
  io.with_stdout(add => dumps.write(table, add))
}

fn list_tables(folder: Path) {
  db = database.open_to_read(folder)
  for name in db.table_names() {
    file = db.open_table(name)
    Console.print("{name}: {file.row_count().with_noun("row")}")
    for column in file.summaries() {
      values = column.value_count.with_noun("different value")
      missing = column.missing_count.with_commas()
      Console.print("  {display.text(column.name)}: {values}, {missing} missing")
    }
  }
}

// `report` and `check` have the same two options. Each declares them only because the comments are
// its help, which differs.
fn rows_to_list(rows: Size, all_rows: Bool) -> Size {
  if all_rows { Size.largest() } else { rows }
}

fn run(command: Command) -> u8 {
  claim if succeeds and command is :report(_, _) {
    last report.print returned is_finished and result == if is_finished { 0 } else { 3 }
  }

  claim if succeeds and command is :check(_, _, _) {
    last checker.check returned broken_count and result == if broken_count > 0 { 4 } else { 0 }
  }

  match command {
    :import(db, name, file, options) => import_table(db.path(), name, file, options)
    :export(db, name) => export_table(db.path(), name)
    :drop(db, name) => database.drop_table(db.path(), name)
    :tables(db) => list_tables(db.path())
    :profile(db, options) => {
      settings = Settings { max_columns: options.max_columns, tolerance: options.tolerance }
      profiler.profile(db.path(), settings, options.save_every)
    }
    :report(db, ReportOptions { rows, all_rows }) => {
      if not report.print(db.path(), rows_to_list(rows, all_rows)) { return unfinished_exit_code }
    }
    :rules(db) => if not drafts.print(db.path()) {
      return io.report(unfinished_exit_code, "keyscan: the profile is unfinished")
    }
    :check(db, file, CheckOptions { rows, all_rows }) => {
      broken_count = checker.check(db.path(), file?.path(), rows_to_list(rows, all_rows))
      if broken_count > 0 { return broken_exit_code }
    }
  }

  0
}

fn main() -> u8 {
  command = cli.read<Command>("keyscan") catch e { return cli.report(e) }
  run(command) catch e {
    message = match e {
      io.Error(failure) => failure.unquoted()
      dumps.InvalidDump(invalid) => "line {invalid.line}: {invalid.problem}"
      checker.InvalidList(invalid) => "line {invalid.line}: {invalid.reason}"
      checker.NoRules(_) => "the list has no rules"
      checker.OutputLost(_) => {
        return io.report(lost_output_exit_code, "keyscan: standard output couldn't be written")
      }
      DumpInDatabase(dump) => {
        "{dump.path} is among the database's own files, so choose another folder"
      }
      table_file.Damaged(damaged) => "{damaged.path} is damaged, so import that table again"
      database.Occupied(occupied) => {
        "{occupied.folder} has files of its own in tables/ or findings/, so choose another folder"
      }
      database.NotFound(:database(folder)) => "{folder} isn't a database, so import a table first"
      database.NotFound(:table(name)) => "there's no table named {name}"
    }

    io.report(1, "keyscan: {system.unquoted_line(message)}")
  }
}
