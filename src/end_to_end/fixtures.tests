// The dumps and databases that several files of tests start from.
import ../dumps
import ../main { output_of, with_files, with_machine }
import ../samples { RowCount, random_table }
import ../tables { Table }

pub const people = "id,name\n1,Ann\n2,\n3,Ann\n"
pub const other_people = "id,name\n1,Ann\n1,Bo\n"

// The machine has two dumps of people, and no database.
pub fn with_dumps(scene: fn()) {
  with_files([("people.csv", people), ("other.csv", other_people)], scene)
}

// The machine has those dumps, and its database has the table `people`.
pub fn with_people(scene: fn()) {
  with_dumps(() => {
    expect output_of("import db people people.csv") == "people: imported 3 rows\n"
    scene()
  })
}

const shops = "code,city\nnorth,Lille\nsouth,Nice\n"
const visits = "day,shop,city\n1,north,Lille\n1,south,Nice\n2,north,Lille\n"

// A change that breaks a rule or a reference which held before it.
pub table Change | table_name: Str | rows: Str {
  nothing        | "shops"         | shops
  own_table      | "visits"        | visits + "2,north,Paris\n"
  target         | "shops"         | "code,city\nnorth,Lille\nwest,Lille\n"
}

pub fn import_shops(db: Str) {
  _ = output_of("import {db} shops", input: shops)
  _ = output_of("import {db} visits", input: visits)
}

// The report of a profile that runs straight through, in a database of its own.
pub fn report_from_scratch(change: Change) -> Text {
  db = "fresh-{change.name}"
  import_shops(db)
  _ = output_of("import {db} {change.table_name}", input: change.rows)
  _ = output_of("profile {db}")
  output_of("report {db}")
}

const order_lines = """
  order,line,customer,serial,unit price,currency
  101,1,ann,,5,EUR
  101,2,ann,S1,5,EUR
  102,1,bo,,5,EUR
  102,2,bob,S2,7,EUR
  102,3,bob,,5,EUR
  103,1,ann,S1,5,EUR
  """

const returned_lines = """
  id,order,line,replaces
  r1,101,2,
  r2,101,3,r1
  r3,,9,
  r4,102,3,r3
  r5,103,2,
  """

pub fn with_returns(scene: fn()) {
  with_machine(() => {
    expect output_of("import db lines", input: order_lines) == "lines: imported 6 rows\n"
    expect output_of("import db returns", input: returned_lines) == "returns: imported 5 rows\n"
    scene()
  })
}

pub type FewRows = Int where 0 <= it <= 40

pub fn import_random(edit stored: Map<Text, Table>, name: Str, seed: Int, row_count: RowCount) {
  stored[name] = random_table(seed, row_count)
  import_as_dump(name, stored[name])
}

pub fn import_as_dump(name: Str, table: Table) {
  var dump = List<u8>()
  dumps.write(table, line => dump.extend(line))
  _ = output_of("import db {name}", input: dump.utf8_lossy())
}
