// Telling a database from a folder of the user's, whose files have to stay as they are.
import server/scenarios { CommandResult, run_command }
import ../main { disk_contents, failure, output_of, remove_mark, with_files, with_machine, work }
import ./fixtures { other_people, people, with_people }

fn has_own_files(folder: Str) -> CommandResult {
  failure("{folder} has files of its own in tables/ or findings/, so choose another folder")
}

fn no_database(folder: Str) -> CommandResult {
  failure("{folder} isn't a database, so import a table first")
}

const schema = "CREATE TABLE orders (id integer);\n"

test "a dump is refused if it's among the files that the database replaces" with scenarios {
  dump = each("d/tables/people", "./d/tables/people.csv", "d/findings/people")
  is_database = each(false, true)
  with_machine(() => {
    if is_database { _ = output_of("import d other", input: other_people) }
    scenarios.write_file(dump.trim_prefix("./"), people)
    result = run_command("import d people {dump}")
    expect scenarios.read_file_bytes(dump.trim_prefix("./")) == people.bytes
    expect result
      == if is_database {
        failure("{dump} is among the database's own files, so choose another folder")
      } else {
        has_own_files("d")
      }
  })
}

test "a dump may be beside the database's files" with scenarios {
  with_people(() => expect output_of("import . people people.csv") == "people: imported 3 rows\n")
}

test "a project's own tables/ isn't taken for a database's" with scenarios {
  folder = each("shop", ".")
  path = Text("{folder}/tables/orders.sql".trim_prefix("./"))
  with_files([(path, schema), ("orders.csv", "id\n1\n2\n")], () => {
    is_readable = each(true, false)
    if not is_readable {
      scenarios.main_host().edit_disk(disk => disk.denied.push(path))
    }

    expect run_command("import {folder} orders orders.csv") == has_own_files(folder)
    expect run_command("drop {folder} orders.sql") == no_database(folder)
    expect run_command("profile {folder}") == no_database(folder)
    expect scenarios.read_file(path) == schema
  })
}

test "a user's notes in findings/ aren't overwritten" with scenarios {
  notes = "Ask why totals differ.\n"
  with_machine(() => {
    scenarios.write_file("audit/findings/orders", notes)
    expect run_command("import audit orders", input: "id\n1\n2\n") == has_own_files("audit")
    expect run_command("profile audit") == no_database("audit")
    expect scenarios.read_file("audit/findings/orders") == notes
  })
}

table Place | path: Str     | is_in_the_way: Bool {
  top       | "db"          | false
  other     | "db/dumps"    | false
  tables    | "db/tables"   | true
  findings  | "db/findings" | true
}

table FileName   | path: Str {
  like_a_table   | "people"
  ordinary       | "people.sql"
  hidden         | ".gitkeep"
  like_a_save    | ".people.5febfa3518d4930e.saving~"
  like_the_mark  | ".keyscan-database"
  in_a_subfolder | "old/people"
}

table Contents | text: Str {
  empty        | ""
  ordinary     | schema
  like_a_table | "KSTABLE1" + schema + schema
}

data UsersFile { place: Place, name: FileName, contents: Contents }

table Step     | arguments: Str {
  import_file  | "import db people people.csv"
  import_input | "import db people.sql"
  export       | "export db people"
  drop         | "drop db people"
  drop_other   | "drop db people.sql"
  list         | "tables db"
  profile      | "profile db"
  report       | "report db"
  rules        | "rules db"
  check        | "check db"
}

fn make_folder(path: Str) {
  scenarios.main_host().edit_disk(disk => { disk.folders[path] = true })
}

test "whatever a folder has in it, no commands replace or remove any of that" (
  own: (UsersFile?, UsersFile?),
  empty_folders: List<Place>,
  steps: [Step; 6],
) with scenarios {
  set_time_limit(120s)
  with_machine(() => {
    scenarios.write_file("people.csv", people)
    for place in empty_folders { make_folder(place.path) }
    files = [own.0, own.1].filter_map(file => file)
    for file in files {
      scenarios.write_file("{file.place.path}/{file.name.path}", file.contents.text)
    }

    // The fake disk only lists the folders above those once a command has used it.
    expect run_command("tables elsewhere") == no_database("elsewhere")

    original = disk_contents()
    var is_database = false
    for step in steps {
      result = run_command(step.arguments, input: people)
      if step is not :import_file | :import_input {
        expect (result == no_database("db")) == (not is_database)
      } else if files.any(file => file.place.is_in_the_way) {
        expect result == has_own_files("db")
      } else {
        expect result.exit_code == 0
        is_database = true
      }

      now = disk_contents()
      if not is_database { expect now == original }
      for path, contents in original.files { expect now.files.get(path) == contents }
    }
  })
}

test "a file that arrives while the first import reads its dump is left alone" with scenarios {
  with_machine(() => {
    importing = scenarios.start_command("import db people")
    importing.type_text(people)
    scenarios.wait(1s)

    path = each("db/tables/people", "db/findings/people")
    scenarios.write_file(path, schema)
    importing.close_input()
    expect importing.wait_for_exit(1m) == 1 and importing.stderr() == has_own_files("db").stderr
    expect scenarios.read_file(path) == schema
  })
}

test "whatever stops a first import, it can be run again" with scenarios {
  set_time_limit(120s)
  with_machine(() => {
    simulate(() => { _ = run_command("import db people", input: people) })

    _ = output_of("import db people", input: people)
    scenarios.power_loss()
    expect output_of("export db people") == people
  })
}

test "a database with no mark opens, with its findings, and reading it changes nothing"
    with scenarios {
  with_people(() => {
    _ = output_of("profile db")
    printed = output_of("report db")
    remove_mark()

    original = disk_contents()
    expect output_of("report db") == printed and output_of("export db people") == people
    expect disk_contents() == original
    expect output_of("profile db") == work("people", 0, "0 tables")
  })
}

test "a database stays one when all its tables are damaged or dropped" with scenarios {
  with_people(() => {
    _ = output_of("import db other other.csv")
    _ = output_of("profile db")
    if each(false, true) { remove_mark() }

    scenarios.write_file("db/tables/other", "")
    _ = output_of("drop db people")
    _ = output_of("import db other other.csv")
    expect output_of("export db other") == other_people

    scenarios.write_file("db/tables/other", "")
    _ = output_of("drop db other")
    expect output_of("tables db") == ""
  })
}

test "an import marks a database that had no mark" with scenarios {
  with_people(() => {
    remove_mark()
    _ = output_of("import db people other.csv")
    scenarios.write_file("db/tables/people", "")
    expect output_of("drop db people") == ""
  })
}
