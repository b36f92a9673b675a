// These tests run the real main on a simulated machine, and so do those in end_to_end/.
import codec
import random
import server/scenarios { CommandResult, run_command }
import ./end_to_end/comparisons {
  expect_draft_follows_report, expect_draft_holds, expect_model_report,
}
import ./end_to_end/fixtures {
  Change, FewRows, import_as_dump, import_random, import_shops, people, report_from_scratch,
  with_people,
}
import ./model { Percent }
import ./rules { Rule }
import ./samples { RowCount, sparse_table }
import ./search { Finding }

// Runs a test's commands on a machine that has keyscan, and no files.
pub fn with_machine(scene: fn()) { with_files([], scene) }

// Each of the files is a path and its contents.
pub fn with_files(files: [(Str, [u8])], scene: fn()) {
  scenarios.run(main, autostart: false, files: files, scene)
}

pub fn output_of(arguments: Str, input: Str = "") -> Text {
  result = run_command(arguments, input: input)
  expect result.exit_code == 0 and result.stderr == ""
  result.stdout
}

pub fn failure(message: Str) -> CommandResult {
  CommandResult { exit_code: 1, stderr: "keyscan: {message}\n" }
}

// A profile's line about a table that's too small for samples.
pub fn work(name: Str, scanned: Int, searched: Str) -> Text {
  "{name}: 0 rules disproved by a sample, {scanned} scanned, {searched} searched for references\n"
}

pub data DiskContents { files: Map<Text, List<u8>>, folders: Set<Text> }

pub fn disk_contents() -> DiskContents {
  scenarios.main_host().edit_disk(disk => {
    DiskContents { files: disk.files, folders: Set.of(disk.folders.keys()) }
  })
}

// As a user might, with cp.
pub fn copy_file(from: Str, to: Str) {
  scenarios.write_file(to, scenarios.read_file_bytes(from) else panic("it was saved"))
}

// Leaves the database as it would be if it had been made before there were marks.
pub fn remove_mark() {
  scenarios.main_host().edit_disk(disk => {
    expect disk.folders.swap_remove("db/tables/.keyscan-database") is not none
  })
}

// Each --separator, and the character that its name means.
const separators: List<(Text, Text)> = [
  ("comma", ","),
  ("semicolon", ";"),
  ("tab", "\t"),
  ("pipe", "|"),
]

test "each separator splits at its own character, and at no other" with scenarios {
  expect separators.size == Separator.all.size
  (option, separator) = each(separators)
  var others = ""
  for byte in 0..128 {
    c = Char(u8(byte))
    if c is not '"' | '\r' | '\n' and "{c}" != separator { others.push_char(c) }
  }

  with_machine(() => {
    dump = "a{separator}b\n{others}{separator}{others}\n"
    _ = output_of("import db t --separator {option}", input: dump)
    expect csv.rows(output_of("export db t"), ',') == [["a", "b"], [others, others]]
  })
}

test "a dump with pipes keeps the other marks in its cells" with scenarios {
  with_machine(() => {
    dump = "id|note\n1|a,b\n2|c:d\te\n"
    expect output_of("import db notes --separator pipe", input: dump) == "notes: imported 2 rows\n"
    expect output_of("export db notes") == "id,note\n1,\"a,b\"\n2,c:d\te\n"
  })
}

test "column names keep their case and their spaces" with scenarios {
  dump = "CustomerID\tcustomerid\t Full Name \n1\t7\tLee, Ann\n2\t8\ta|b;c:d\n"
  with_machine(() => {
    scenarios.write_file("handover/people.tsv", dump)
    expect output_of("import handover People handover/people.tsv --separator tab")
      == "People: imported 2 rows\n"
    expect output_of("export handover People")
      == "CustomerID,customerid, Full Name \n1,7,\"Lee, Ann\"\n2,8,a|b;c:d\n"
  })
}

test "any column names read back exactly, whatever the separator" (drawn: List<Text>)
    with scenarios {
  (option, separator) = each(separators)
  var names = drawn.filter(name => not name.is_empty())
  names.extend(["CustomerID", "customerid", " Full Name "])
  distinct = Set.of(names).keys()
  header = distinct.map(name => `"` + name.replace(`"`, `""`) + `"`).join(separator)
  with_machine(() => {
    _ = output_of("import db t --separator {option}", input: header)
    expect csv.rows(output_of("export db t"), ',') == [distinct]
  })
}

test "a profile only does the work that hasn't been saved" with scenarios {
  with_people(() => {
    expect output_of("profile db --max-columns 1") == work("people", 7, "1 table")
    expect output_of("profile db --max-columns 1") == work("people", 0, "0 tables")
    expect output_of("profile db --max-columns 2") == work("people", 0, "0 tables")

    // The same rows aren't a change, and a new table only has to be compared with.
    _ = output_of("import db people people.csv")
    _ = output_of("import db other other.csv")
    expect output_of("profile db") == work("other", 4, "2 tables") + work("people", 0, "1 table")
  })
}

test "a profile says why it discards saved findings" with scenarios {
  with_people(() => {
    discarded = "people: discarded the saved findings, because"
    _ = output_of("profile db --tolerance 0.5")
    expect output_of("profile db")
      == "{discarded} they were for another tolerance\n" + work("people", 7, "1 table")

    scenarios.write_file("db/findings/people", "")
    expect output_of("profile db") == "{discarded} they're damaged\n" + work("people", 7, "1 table")

    _ = output_of("import db people other.csv")
    expect output_of("profile db")
      == "{discarded} the table has changed\n" + work("people", 4, "1 table")
  })
}

test "a profile refuses settings that make no sense" with scenarios {
  option = each("--max-columns 0", "--tolerance 50", "--tolerance=-1", "--tolerance 0.001")
  with_people(() => expect run_command("profile db {option}").exit_code == 2)
}

const customers = """
  id,email,zip,city,shop
  1,ann@x,75,Paris,north
  2,bo@x,75,Paris,north
  3,cy@x,69,Lyon,north
  4,ann@x,69,Lyon,north
  5,di@x,75,Paris,north
  6,ed@x,75,"Paris, FR",north
  7,,69,Lyon,north
  8,bo@x,69,Lyon,north
  """

test "the report has the rules that hold, and near misses with their rows" with scenarios {
  with_machine(() => {
    _ = output_of("import db customers", input: customers)
    _ = output_of("profile db --tolerance 25")
    expect output_of("report db") == """
      Table customers: 8 rows
        Combinations of up to 3 columns, tolerance 25%
        Keys
          (id) is a key
          (email, zip) is a key, with a missing value in email, perhaps by chance: see the near miss "(email) is a key"
          (email, city) is a key, with a missing value in email, perhaps by chance: see the near miss "(email) is a key"
        Dependent columns
          shop never varies
          (city) determines zip
        Near misses
          (email) is a key, except in 2 rows
            row 4 repeats row 1: id=4, email=ann@x, zip=69, city=Lyon, shop=north
            row 8 repeats row 2: id=8, email=bo@x, zip=69, city=Lyon, shop=north
          (zip) determines city, except in 1 row
            row 6 differs from row 1, which has city=Paris: id=6, email=ed@x, zip=75, city="Paris, FR", shop=north

      """

    expect output_of("report db --rows 1").contains("shop=north\n      and 1 more\n")
    expect not output_of("report db --rows 0").contains("row 4")
    expect output_of("report db --rows 1 --all-rows") == output_of("report db")

    _ = output_of("profile db --tolerance 25 --max-columns 1")
    expect not output_of("report db").contains("(email, zip)")
  })
}

test "a dependency that adds to a near miss is marked, and a missing value is shown"
    with scenarios {
  with_machine(() => {
    _ = output_of("import db t", input: "kind,state\n" + "a,on\nb,on\n".repeat(3) + "c,\n")
    _ = output_of("profile db --tolerance 20")
    expect output_of("report db").ends_with("""
        Dependent columns
          (kind) determines state, perhaps by chance: see the near miss "state never varies"
        Near misses
          state never varies, except in 1 row
            row 7 differs from row 1, which has state=on: kind=c, state=NULL

      """)
  })
}

const orders = "id,customer_id,shop\n1,2,north\n2,9,north\n3,,south\n4,2,south\n5,3,north\n"

test "the report has references, and drops them when their target changes" with scenarios {
  with_machine(() => {
    _ = output_of("import db customers", input: "id\n1\n2\n3\n4\n5\n5\n")
    _ = output_of("import db orders", input: orders)
    _ = output_of("import db stores", input: "code\nnorth\nsouth\n")
    _ = output_of("profile db --tolerance 25 --max-columns 1")
    expect output_of("report db").contains("""
        Likely references
          shop refers to stores(code)
        Near misses
          customer_id refers to customers(id) with its 1 repeat, except in 1 row
            row 2 has no match for customer_id=9: id=2, customer_id=9, shop=north
          (customer_id) is a key, except in 1 row
            row 4 repeats row 1: id=4, customer_id=2, shop=south
        Values that fit another column, perhaps by chance
          id fits customers(id) with its 1 repeat
          customer_id fits orders(id), except in 1 row
            row 2 has no match for customer_id=9: id=2, customer_id=9, shop=north

      Table stores
      """)

    without_rows = output_of("report db --rows 0")
    expect without_rows.contains("fits orders(id), except in 1 row\n")
      and not without_rows.contains("no match")

    _ = output_of("import db stores", input: "code\nwest\n")
    stale = run_command("report db")
    expect stale.exit_code == 3 and stale.stdout.contains("there may be more references")
    expect stale.stdout.contains("customer_id refers") and not stale.stdout.contains("shop refers")

    _ = output_of("drop db customers")
    expect not run_command("report db").stdout.contains("customers")
  })
}

test "a value that has no match doesn't make a reference likely" with scenarios {
  with_machine(() => {
    _ = output_of("import db customers", input: "id\n1\n2\n3\n4\n5\n6\n7\n")
    _ = output_of("import db lines", input: "quantity\n1\n2\n1\n2\nN/A\n")
    _ = output_of("profile db --tolerance 20")
    expect output_of("report db --rows 0").ends_with("""
        Values that fit another column, perhaps by chance
          quantity fits customers(id), except in 1 row

      """)
  })
}

type Id = Int where 1 <= it <= 8

fn is_called_likely(cells: Str) -> Bool {
  _ = output_of("import db lines", input: "n\n{cells}")
  _ = output_of("profile db --tolerance 49")
  printed = output_of("report db")
  expect printed.contains("n refers to codes(id)") != printed.contains("n fits codes(id)")
  printed.contains("n refers to codes(id)")
}

test "a near miss is as likely as it would be without its offending rows" (
  ids: List<Id>,
  strays: List<u8>,
  are_numbers: Bool,
) with scenarios {
  set_time_limit(120s)
  matching = "1\n" + ids.map(id => "{id}\n").join("")
  prefix = if are_numbers { "9" } else { "x" }
  offending = strays.first_items(ids.size / 2).map(stray => "{prefix}{stray}\n").join("")
  with_machine(() => {
    _ = output_of("import db codes", input: "id\n1\n2\n3\n4\n5\n6\n7\n8\n")
    expect is_called_likely(matching + offending) == is_called_likely(matching)
  })
}

test "a report shows no findings that it can't trust, and says so" with scenarios {
  with_people(() => {
    expect run_command("report db") == unfinished(3, "the table hasn't been profiled")

    _ = output_of("profile db")
    expect output_of("report db").contains("(id) is a key")
    _ = output_of("import db people other.csv")
    expect run_command("report db") == unfinished(2, "the table has changed since it was profiled")

    scenarios.write_file("db/findings/people", "")
    expect run_command("report db") == unfinished(2, "the saved findings are damaged")
  })
}

fn unfinished(row_count: Int, reason: Str) -> CommandResult {
  stdout = "Table people: {row_count} rows\n  Unfinished: {reason}. Run `keyscan profile`.\n"
  CommandResult { exit_code: 3, stdout }
}

test "a table of no rows or one has no rules to show" with scenarios {
  with_machine(() => {
    _ = output_of("import db t", input: each("a,b\n", "a,b\n1,2\n"))
    _ = output_of("profile db")
    expect output_of("report db")
      .ends_with("Keys\n    no column is needed to tell so few rows apart\n")
  })
}

// The second profile goes further in one table, and finds the other changed.
fn profile_twice_against_model(seed: u32, row_count: RowCount, percent: Percent) {
  with_machine(() => {
    var stored = Map<Text, Table>()
    import_random(edit stored, "kept", seed, row_count)
    for max_columns in [1, 3] {
      import_random(edit stored, "changed", Int(seed) + max_columns, RowCount(row_count / 2))
      _ = output_of("profile db --max-columns {max_columns} --tolerance {percent}")
      expect_model_report(stored, max_columns, percent)
    }
  })
}

test "the report states just what trying everything finds" (
  seed: u32,
  row_count: FewRows,
  percent: Percent,
) with scenarios {
  set_time_limit(120s)
  profile_twice_against_model(seed, row_count, percent)
}

test "the report agrees with the model on tables long enough for samples and near misses"
    with scenarios {
  set_time_limit(120s)
  profile_twice_against_model(u32(each(0..12)), 200, 8)
}

// It may lack findings if it says so, but it can't have any others.
fn expect_part_of(partial: CommandResult, whole: Str) {
  if partial.stdout == whole {
    expect partial.exit_code == 0
  } else {
    expect partial.exit_code == 3 and partial.stdout.contains("Unfinished")
    for line in partial.stdout.lines() {
      expect whole.lines().has(line) or line.contains("Unfinished")
    }
  }
}

test "whatever stops a profile, and whatever changes next, it resumes to the right report"
    with scenarios {
  set_time_limit(120s)
  change = each(Change.all)
  with_machine(() => {
    expected = report_from_scratch(change)
    import_shops("db")
    simulate(() => { _ = run_command("profile db --save-every 0s") })

    _ = output_of("import db {change.table_name}", input: change.rows)
    expect_part_of(run_command("report db"), expected)
    expect not output_of("profile db").contains("damaged")
    expect output_of("report db") == expected
  })
}

test "a report beside a profile shows its progress, and a kill doesn't lose that" with scenarios {
  with_machine(() => {
    expected = report_from_scratch(:nothing)
    import_shops("db")
    scenarios.set_disk_fault(:slow(1s))
    profile = scenarios.start_command("profile db --save-every 0s")
    expect scenarios.becomes_true(
      10m,
      () => scenarios.read_file_bytes("db/findings/visits") is not none,
    )

    partial = run_command("report db")
    expect partial.stdout.contains("(code) is a key") and partial.stdout.contains("may be more")
    expect_part_of(partial, expected)

    profile.signal(:kill)
    scenarios.set_disk_fault(:ok)
    expect output_of("profile db").starts_with(work("shops", 0, "0 tables"))
    expect output_of("report db") == expected
  })
}

test "a profile stops if another program replaces a table under it" with scenarios {
  with_machine(() => {
    import_shops("db")
    scenarios.set_disk_fault(:slow(1s))
    profile = scenarios.start_command("profile db --save-every 0s")
    scenarios.wait_for(10m, () => scenarios.read_file_bytes("db/findings/shops") is not none)

    other = scenarios.read_file_bytes("db/tables/shops") else panic("it was imported")
    scenarios.write_file("db/tables/visits", other)
    expect profile.wait_for_exit(10m) == 1 and profile.stderr().contains("db/tables/visits")
    expect scenarios.read_file_bytes("db/findings/visits") is none
  })
}

test "a table that's copied with its findings is still compared with the original" with scenarios {
  with_people(() => {
    _ = output_of("profile db")
    for folder in ["db/tables", "db/findings"] { copy_file("{folder}/people", "{folder}/staff") }
    expect run_command("report db").exit_code == 3
    expect output_of("profile db").contains("because they were for another table")
    expect output_of("report db").contains("id fits people(id)")
  })
}

// What a profile of `people` saved before findings had their table's name.
const nameless_findings =
  "S1NGSU5EUzF7AAAAAAAAAGCcQj5AbuJ/hDnK7aYmS994kCfx6MIM9bjFAg5wfwlThA4TJHOaqPf+gjpebHkYZANi"
    + "RnBlb3BsZYJZlPf+YFggU0MJ2Xf8iZfNAB7/ffLTo/1+G6vRaQftSJmOcpsnSu6CJEte0aEC/byQ+4IGVTr+4EEA"
    + "AEMAAQJYIFNDCdl3/ImXzQAe/33y06P9fhur0WkH7UiZjnKbJ0ru"

test "findings that were saved without their table's name are kept" with scenarios {
  with_people(() => {
    saved = codec.from_base64(nameless_findings) else panic("it's base64")
    scenarios.write_file("db/findings/people", saved)
    expect output_of("profile db") == work("people", 0, "0 tables")
  })
}

test "removing findings/ and profiling again gets rid of forged findings" with scenarios {
  with_people(() => {
    _ = output_of("profile db")
    right = output_of("report db")
    if each(false, true) { remove_mark() }

    scenarios.main_host().run_function(() => {
      db = database.open_to_read("db")
      :current(saved) = db.load_findings("people", db.fingerprints()) else panic("it was profiled")
      var forged = saved
      forged.search.findings.push(Finding {
        rule: Rule { left: [1], right: none },
        offender_count: 0,
      })

      db.save_findings("people", forged)
    })

    expect output_of("report db").contains("(name) is a key")

    scenarios.main_host().run_function(() => io.remove_tree("db/findings"))
    expect output_of("profile db") == work("people", 7, "1 table")
    expect output_of("report db") == right
  })
}

type Name = first | twin | other

// Copies, renames and old backups can put any findings that were ever saved under any name.
test "whichever findings are put in a table's place, a profile ends with the right report"
    with scenarios {
  set_time_limit(120s)
  (from, to, changed) = (each(Name.all), each(Name.all), each(Name.all))
  with_machine(() => {
    var stored = Map<Text, Table>()
    for name in Name.all {
      import_random(edit stored, name.name, Int(name == :other), 6)
    }

    _ = output_of("profile db")
    copy_file("db/findings/{from.name}", "backup")

    import_random(edit stored, changed.name, 1, 6)
    _ = output_of("profile db")
    copy_file("backup", "db/findings/{to.name}")

    _ = output_of("profile db")
    expect_model_report(stored, max_columns: 3, percent: 1)
  })
}

test "an optional key is reported and drafted after the ordinary keys" with scenarios {
  dump = "invoice_no,shop,order\nI7,north,a\n,north,b\n,north,c\nI8,south,a\n,south,b\nI9,south,c\n"
  with_machine(() => {
    expect output_of("import db orders", input: dump) == "orders: imported 6 rows\n"
    expect output_of("profile db") == work("orders", 19, "1 table")
    expect output_of("report db") == """
      Table orders: 6 rows
        Combinations of up to 3 columns, tolerance 1%
        Keys
          (shop, order) is a key
          (invoice_no) is unique where present, with a value in 3 rows

      """

    expect output_of("rules db")
      == "orders: (shop, order) is a key\norders: (invoice_no) is unique where present\n"
  })
}

test "an optional key may be a near miss too, and an empty text is a value" with scenarios {
  dump = """
    tax ref,badge,passport,phone,note,fax
    "",b1,,555,,
    ,b2,,555,,
    01,b3,,,,
    1,b4,P1,,,
    ,,P2,556,late,

    """

  with_machine(() => {
    expect output_of("import db staff", input: dump) == "staff: imported 5 rows\n"
    expect output_of("profile db --max-columns 1 --tolerance 20") == work("staff", 32, "1 table")
    expect output_of("report db") == """
      Table staff: 5 rows
        Combinations of up to 1 column, tolerance 20%
        Keys
          (badge) is a key, with a missing value in badge
          ("tax ref") is unique where present, with a value in 3 rows
          (passport) is unique where present, with a value in 2 rows
        Dependent columns
          fax never varies
          (passport) determines note
          (phone) determines note
        Near misses
          ("tax ref") is a key, except in 1 row
            row 5 repeats row 2: "tax ref"=NULL, badge=NULL, passport=P2, phone=556, note=late, fax=NULL

      """

    draft = output_of("rules db")
    expect draft == """
      staff: (badge) is a key
      staff: ("tax ref") is unique where present
      staff: (passport) is unique where present
      staff: fax never varies
      staff: (passport) determines note
      staff: (phone) determines note
      # staff: ("tax ref") is a key

      """

    expect_draft_holds(draft)
  })
}

test "an optional key comes before the keys that are perhaps by chance" with scenarios {
  with_machine(() => {
    _ = output_of(
      "import db t",
      input: "vat_no,desk,name\nV1,,Ann\nV2,b,Ann\nV3,c,Ann\n,d,Ann\n,d,Bo\n",
    )
    _ = output_of("profile db --tolerance 20")
    optional = "    (vat_no) is unique where present, with a value in 3 rows\n"
    longer = "    (desk, name) is a key, with a missing value in desk"
    expect output_of("report db").contains("  Keys\n{optional}{longer}, perhaps by chance")

    // With no near miss to cast doubt on it, the longer key comes first.
    _ = output_of("profile db --tolerance 0")
    expect output_of("report db").contains("  Keys\n{longer}\n{optional}")
  })
}

test "a lone optional key gets the heading, and goes once a value is repeated" with scenarios {
  dump = "vat_no\n" + List.filled_by(1200, row => "V{row}\n\n").join("")
  settings = "  Combinations of up to 3 columns, tolerance 1%\n"
  with_machine(() => {
    _ = output_of("import db t", input: dump)
    _ = output_of("profile db")
    expect output_of("report db")
      == "Table t: 2,400 rows\n{settings}"
        + "  Keys\n    (vat_no) is unique where present, with a value in 1,200 rows\n"

    _ = output_of("import db t", input: dump + "V0\n")
    stale = run_command("report db")
    expect stale.exit_code == 3 and not stale.stdout.contains("vat_no")

    _ = output_of("profile db")
    expect output_of("report db") == "Table t: 2,401 rows\n{settings}"
    expect output_of("rules db") == ""
  })
}

// What a profile of the table below saved before there were optional keys.
const earlier_findings =
  "S1NGSU5EUzFrAAAAAAAAAIzgrr3f++ECLSNVWA7jJxhYxK7NNKLk2dAFImNOEJgZhQ4TJHOaqLfD9/6COl5seRhk"
    + "A2JBdIJZlPf+YFggU810/9I9lloq9M1YEi1HXjbxS45NSfUbsTU6QFvyrmCCJEte0WBCAAFBdFggU810/9I9lloq"
    + "9M1YEi1HXjbxS45NSfUbsTU6QFvyrmA="

test "a database that was profiled before there were optional keys has them" with scenarios {
  with_machine(() => {
    _ = output_of("import db t", input: "vat_no\nV1\n\n\nV2\n")
    saved = codec.from_base64(earlier_findings) else panic("it's base64")
    scenarios.write_file("db/findings/t", saved)
    expect output_of("report db")
      .ends_with("  Keys\n    (vat_no) is unique where present, with a value in 2 rows\n")
    expect output_of("rules db") == "t: (vat_no) is unique where present\n"
  })
}

test "the report and the draft are right for a table with many missing values" (
  seed: u32,
  row_count: FewRows,
  percent: Percent,
) with scenarios {
  set_time_limit(120s)
  var stored = Map<Text, Table>()
  stored["t"] = sparse_table(seed, row_count)
  with_machine(() => {
    import_as_dump("t", stored["t"])
    _ = output_of("profile db --tolerance {3 * percent}")
    expect_model_report(stored, max_columns: 3, percent: 3 * percent)
    expect_draft_follows_report()
  })
}

test "a key that contains an optional key is neither reported nor drafted" with scenarios {
  keys = "  Keys\n    (vat_no) is unique where present, with a value in 2 rows\n"
  with_machine(() => {
    _ = output_of("import db t", input: "vat_no,name\nV1,ann\nV2,ann\n,ann\n,bob\n")
    expect output_of("profile db") == work("t", 8, "1 table")
    expect output_of("report db").ends_with(keys)
    expect output_of("rules db") == "t: (vat_no) is unique where present\n"
    expect_draft_holds("t: (vat_no, name) is a key")

    _ = output_of("import db u", input: people)
    partial = run_command("report db")
    expect partial.exit_code == 3 and partial.stdout.contains("{keys}  Unfinished")
  })
}

test "the report and the draft are right if many tables nearly fit each other" (seed: u32)
    with scenarios {
  set_time_limit(120s)
  with_machine(() => {
    var stored = Map<Text, Table>(), rng = random.new(seed)
    for name in ["a", "b", "c", "d", "e"] {
      ids = List.filled_by(30, id => id).filter(_ => not rng.chance(0.1))
      rows = ids.map(id => "{if id == 0 { "x" } else { "" }}{id} {rng.below(30)}")
      stored[name] = samples.table_of(["c0 c1"[..]] + rows.map(row => row[..]))
      import_as_dump(name, stored[name])
    }

    _ = output_of("profile db --tolerance 20")
    expect_model_report(stored, max_columns: 3, percent: 20)
    expect_draft_follows_report()
  })
}

test "a column of flattened JSON refers to the table that it's named after" with scenarios {
  with_machine(() => {
    dump = "id,vat_no,name,desk\n1,V1,ann,a\n2,V2,ann,b\n3,,ann,\n4,,bob,a\n"
    _ = output_of("import db customers", input: dump)
    _ = output_of(
      "import db orders",
      input: "customer.id,billing/customer/id,shop.id\n1,3,2\n2,4,3\n",
    )
    expect output_of("profile db")
      == work("customers", 30, "2 tables") + work("orders", 13, "2 tables")
    expect output_of("report db") == """
      Table customers: 4 rows
        Combinations of up to 3 columns, tolerance 1%
        Keys
          (id) is a key
          (name, desk) is a key, with a missing value in desk
          (vat_no) is unique where present, with a value in 2 rows

      Table orders: 2 rows
        Combinations of up to 3 columns, tolerance 1%
        Keys
          (customer.id) is a key
          ("billing/customer/id") is a key
          (shop.id) is a key
        Likely references
          customer.id refers to customers(id)
          "billing/customer/id" refers to customers(id)
        Values that fit another column, perhaps by chance
          shop.id fits customers(id)

      """

    expect output_of("rules db") == """
      customers: (id) is a key
      customers: (name, desk) is a key
      customers: (vat_no) is unique where present
      orders: (customer.id) is a key
      orders: ("billing/customer/id") is a key
      orders: (shop.id) is a key
      orders: customer.id refers to customers(id)
      orders: "billing/customer/id" refers to customers(id)

      """
  })
}
