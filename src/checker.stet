// Checks a list of rules against the tables as they are now. It makes no use of findings.
import io
import ./database { Database, TableName }
import ./display
import ./offenses
import ./progress { Fingerprints }
import ./rule_list { ListedRule, Refused }
import ./table_file { Versions, reads_agree }
import ./tables { Column, Table }
import ./verdicts { Verdict }

pub data InvalidList { line: Int, reason: Text }
pub data NoRules {}
pub data OutputLost {}

// `tables` has just the tables that the rules name.
data Checklist { rules: List<ListedRule>, tables: Fingerprints }

// The database's tables, and what the headers say of those that the list has named so far.
type Catalog {
  names: List<TableName>,
  fingerprints: Fingerprints = Map(),
  columns: Map<Text, Set<Text>> = Map(),
}

spec fn have_verdicts(rules: [ListedRule]) -> Bool {
  every rule in rules {
    any print_verdict(judged, _, _, _) returned _ { judged == rule }
  }
}

spec fn is_any_broken() -> Bool {
  any print_verdict(_, verdict, _, _) returned _ { verdict.offender_count() > 0 }
}

// Reads standard input if there's no `file`, and lists up to `rows_to_list` offending rows for each
// rule. Returns the number of rules that are broken.
pub fn check(folder: Path, file: Path?, rows_to_list: Size) -> Size {
  claim never uses files except [files.read, io.lock]
  claim before Console.print(_) { read_list returned _ }

  // No rule is skipped, and none that's broken goes uncounted.
  claim if succeeds { last read_list returned list and have_verdicts(list.rules) }
  claim if succeeds { (result > 0) == is_any_broken() }

  // It can't pass by judging nothing.
  claim if succeeds { print_verdict returned _ }

  db = database.open_to_read(folder)
  list = read_list(file, db)
  var broken_count = 0

  // One table is in memory at a time, and it's read once for each run of its rules.
  runs = list.rules.chunks_by(rule => rule.table[..])
  for index, run in runs {
    invariant broken_count >= 0, (broken_count > 0) == is_any_broken()
    invariant every done in runs[..index] { have_verdicts(done) }

    table = db.open_unchanged(TableName(run[0].table), list.tables).read_table()
    for at, rule in run {
      invariant broken_count >= 0, (broken_count > 0) == is_any_broken()
      invariant have_verdicts(run[..at]), every done in runs[..index] { have_verdicts(done) }

      verdict = verdicts.judge(rule, table, read_targets(db, list.tables, rule))
      print_verdict(rule, verdict, table, rows_to_list)
      if verdict.offender_count() > 0 { broken_count += 1 }
    }
  }

  Console.print("{list.rules.size.with_noun("rule")} checked, {broken_count.with_commas()} broken")

  // The runtime only reports lost output if the exit code would be 0.
  if Stdout.flush() is :failed(_) { fail OutputLost {} }
  broken_count
}

fn read_list(file: Path?, db: Database) -> Checklist {
  var catalog = Catalog { names: db.table_names() }, rules = List<ListedRule>(), line_number = 0
  each_line(file, line => {
    line_number += 1
    rule = rule_list.read_line(line) else return
    catalog.look_up(db, rule.table, rule.columns)
    match rule.kind {
      :key | :unique_where_present => {}
      :determines(column) => catalog.look_up(db, rule.table, [column])
      :refers_to(table, columns) => catalog.look_up(db, table, columns)
    }

    rules.push(rule)
  }) catch Refused(refused) {
    fail InvalidList { line: line_number, reason: refused.reason }
  }

  if rules.is_empty() { fail NoRules {} }
  Checklist { rules, tables: catalog.fingerprints }
}

// A line ends with LF, CR LF or a bare CR.
fn each_line<E>(file: Path?, handle: fn([u8]) fails E) {
  io.reader_or_stdin(file).each_line(lines => {
    for line in lines.split('\r') { handle(line) }
  })
}

// Fails unless there's such a table, with all those columns.
fn Catalog.look_up(edit self, db: Database, table: Str, columns: [Text]) {
  if not @columns.has(table) {
    name = @names.first_where(each => each == table)
      else fail Refused { reason: "there's no table named {display.text(table)}" }
    file = db.open_table(name)
    @fingerprints[table] = file.fingerprint
    @columns[table] = Set.of(file.summaries().map(column => column.name))
  }

  if columns.first_where(column => not @columns[table].has(column)) is some(unknown) {
    fail Refused { reason: "{display.text(table)} has no column named {display.text(unknown)}" }
  }
}

fn read_targets(db: Database, tables: Fingerprints, rule: ListedRule) -> List<Column> {
  claim every versions: Versions {
    if succeeds and reads_agree(versions) { verdicts.targets_in(rule, tables, versions) == result }
  }

  :refers_to(table, columns) = rule.kind else return []
  file = db.open_unchanged(TableName(table), tables)
  columns.map(name => file.read_column(file.position(name)))
}

// No tolerance limits the offending rows, so each is printed as soon as it's worded.
fn print_verdict(rule: ListedRule, verdict: Verdict, table: Table, rows_to_list: Size) {
  Console.print("{verdict.label()} {rule.line()}")
  match verdict {
    :holds | :spare_column(_) => {}
    :clashing(broken, offenders) => for offender in offenders.first_items(rows_to_list) {
      Console.print("  {offenses.of_clash(table, broken, offender)}")
    }
    :unmatched(columns, rows) => for row in rows.first_items(rows_to_list) {
      Console.print("  {offenses.of_unmatched(table, columns, row)}")
    }
  }

  if 0 < rows_to_list < verdict.offender_count() {
    Console.print(display.and_more(verdict.offender_count() - rows_to_list))
  }
}
