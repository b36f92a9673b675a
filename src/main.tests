// Runs the real main on a simulated machine. The tests here are of `--separator`, and those in
// end_to_end/ have a file for each other subject.
import server/scenarios { CommandResult, run_command }

// Runs a test's commands on a machine that has keyscan, and no files.
pub fn with_machine(scene: fn()) { with_files([], scene) }

// Each of the files is a path and its contents.
pub fn with_files(files: [(Str, [u8])], scene: fn()) {
  scenarios.run(main, autostart: false, files: files, scene)
}

pub fn output_of(arguments: Str, input: Str = "") -> Text {
  result = run_command(arguments, input: input)
  expect result.exit_code == 0 and result.stderr == ""
  result.stdout
}

pub fn failure(message: Str) -> CommandResult {
  CommandResult { exit_code: 1, stderr: "keyscan: {message}\n" }
}

// A profile's line about a table that's too small for samples.
pub fn work(name: Str, scanned: Int, searched: Str) -> Text {
  "{name}: 0 rules disproved by a sample, {scanned} scanned, {searched} searched for references\n"
}

pub data DiskContents { files: Map<Text, List<u8>>, folders: Set<Text> }

pub fn disk_contents() -> DiskContents {
  scenarios.main_host().edit_disk(disk => {
    DiskContents { files: disk.files, folders: Set.of(disk.folders.keys()) }
  })
}

// As a user might, with cp.
pub fn copy_file(from: Str, to: Str) {
  scenarios.write_file(to, scenarios.read_file_bytes(from) else panic("it was saved"))
}

// Leaves the database as it would be if it had been made before there were marks.
pub fn remove_mark() {
  scenarios.main_host().edit_disk(disk => {
    expect disk.folders.swap_remove("db/tables/.keyscan-database") is not none
  })
}

// Each --separator, and the character that its name means.
const separators: List<(Text, Text)> = [
  ("comma", ","),
  ("semicolon", ";"),
  ("tab", "\t"),
  ("pipe", "|"),
]

test "each separator splits at its own character, and at no other" with scenarios {
  expect separators.size == Separator.all.size
  (option, separator) = each(separators)
  var others = ""
  for byte in 0..128 {
    c = Char(u8(byte))
    if c is not '"' | '\r' | '\n' and "{c}" != separator { others.push_char(c) }
  }

  with_machine(() => {
    dump = "a{separator}b\n{others}{separator}{others}\n"
    _ = output_of("import db t --separator {option}", input: dump)
    expect csv.rows(output_of("export db t"), ',') == [["a", "b"], [others, others]]
  })
}

test "a dump with pipes keeps the other marks in its cells" with scenarios {
  with_machine(() => {
    dump = "id|note\n1|a,b\n2|c:d\te\n"
    expect output_of("import db notes --separator pipe", input: dump) == "notes: imported 2 rows\n"
    expect output_of("export db notes") == "id,note\n1,\"a,b\"\n2,c:d\te\n"
  })
}

test "column names keep their case and their spaces" with scenarios {
  dump = "CustomerID\tcustomerid\t Full Name \n1\t7\tLee, Ann\n2\t8\ta|b;c:d\n"
  with_machine(() => {
    scenarios.write_file("handover/people.tsv", dump)
    expect output_of("import handover People handover/people.tsv --separator tab")
      == "People: imported 2 rows\n"
    expect output_of("export handover People")
      == "CustomerID,customerid, Full Name \n1,7,\"Lee, Ann\"\n2,8,a|b;c:d\n"
  })
}

test "any column names read back exactly, whatever the separator" (drawn: List<Text>)
    with scenarios {
  (option, separator) = each(separators)
  var names = drawn.filter(name => not name.is_empty())
  names.extend(["CustomerID", "customerid", " Full Name "])
  distinct = Set.of(names).keys()
  header = distinct.map(name => `"` + name.replace(`"`, `""`) + `"`).join(separator)
  with_machine(() => {
    _ = output_of("import db t --separator {option}", input: header)
    expect csv.rows(output_of("export db t"), ',') == [distinct]
  })
}
