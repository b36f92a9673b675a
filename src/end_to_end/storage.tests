// Importing, exporting and dropping tables, also when that fails or is killed.
import server/scenarios { CommandResult, check_all_or_nothing, run_command }
import ../main { failure, output_of }
import ./fixtures { other_people, people, with_people }

test "tables are imported, listed, exported, replaced and dropped" with scenarios {
  with_people(() => {
    expect output_of("export db people") == people
    expect output_of("tables db") == """
      people: 3 rows
        id: 3 different values, 0 missing
        name: 1 different value, 1 missing

      """

    _ = output_of("import db people --separator semicolon", input: "a;b\n1,5;2\n")
    expect output_of("export db people") == "a,b\n\"1,5\",2\n"
    expect output_of("drop db people") == "" and output_of("tables db") == ""
  })
}

test "a wrong dump, folder or table name is reported, and changes nothing" with scenarios {
  with_people(() => {
    expect run_command("import db people", input: "a,b\n1,2\n3\n")
      == failure("line 3: expected 2 cells, but found 1")
    expect run_command("import db people x") == failure("x: no such file or folder")
    expect run_command("tables x") == failure("x isn't a database, so import a table first")
    expect run_command("export db x") == failure("there's no table named x")
    expect run_command("drop db x") == failure("there's no table named x")
    for name in ["../x", "a/b", ".x"] {
      expect run_command("import db {name} people.csv").exit_code == 2
    }

    expect output_of("export db people") == people
  })
}

test "a damaged table is reported, and can be imported again" with scenarios {
  with_people(() => {
    scenarios.write_file("db/tables/people", "id,name\n")
    expect run_command("export db people")
      == failure("db/tables/people is damaged, so import that table again")
    _ = output_of("import db people people.csv")
    expect output_of("export db people") == people
  })
}

test "whatever fails, a table is the old one or the new one" with scenarios {
  command = each("import db people other.csv", "import db other other.csv", "drop db people")
  with_people(() => check_all_or_nothing(command, reads: ["tables db", "export db people"]))
}

test "a drop removes what a killed import left of the table" with scenarios {
  with_people(() => {
    scenarios.set_disk_fault(:slow(1s))
    importing = scenarios.start_command("import db people other.csv")
    scenarios.wait_for(10m, () => scenarios.count_files_containing("KSTABLE1") == 2)
    importing.signal(:kill)
    scenarios.set_disk_fault(:ok)

    _ = output_of("drop db people")
    expect scenarios.count_files_containing("KSTABLE1") == 0
  })
}

test "whatever stops a command, dropping the table then leaves no file" with scenarios {
  set_time_limit(120s)
  command = each("import db people other.csv", "profile db", "drop db people")
  with_people(() => {
    _ = output_of("profile db")
    simulate(() => { _ = run_command(command) })

    dropped = run_command("drop db people")
    expect dropped == CommandResult {}
      or command == "drop db people" and dropped == failure("there's no table named people")
    paths = scenarios.main_host().edit_disk(disk => disk.files.keys())
    expect paths.filter(path => path.contains("db/")) == []
  })
}

test "a drop keeps a table that's named like a temporary file" with scenarios {
  name = each("tmp-1-2-3-4", "x.5febfa3518d4930e.saving~")
  with_people(() => {
    _ = output_of("import db {name} other.csv")
    _ = output_of("drop db people")
    expect output_of("export db {name}") == other_people
  })
}
