// What a profile saves, keeps and discards, and how it resumes.
import codec
import io
import server/scenarios { CommandResult, run_command }
import ../database
import ../main { copy_file, output_of, remove_mark, with_machine, work }
import ../search { Finding }
import ../table_rules { Rule }
import ../tables { Table }
import ./comparisons { expect_model_report }
import ./fixtures { Change, import_random, import_shops, report_from_scratch, with_people }

test "a profile only does the work that hasn't been saved" with scenarios {
  with_people(() => {
    expect output_of("profile db --max-columns 1") == work("people", 7, "1 table")
    expect output_of("profile db --max-columns 1") == work("people", 0, "0 tables")
    expect output_of("profile db --max-columns 2") == work("people", 0, "0 tables")

    // The same rows aren't a change, and a new table only has to be compared with.
    _ = output_of("import db people people.csv")
    _ = output_of("import db other other.csv")
    expect output_of("profile db") == work("other", 4, "2 tables") + work("people", 0, "1 table")
  })
}

test "a profile says why it discards saved findings" with scenarios {
  with_people(() => {
    discarded = "people: discarded the saved findings, because"
    _ = output_of("profile db --tolerance 0.5")
    expect output_of("profile db")
      == "{discarded} they were for another tolerance\n" + work("people", 7, "1 table")

    scenarios.write_file("db/findings/people", "")
    expect output_of("profile db") == "{discarded} they're damaged\n" + work("people", 7, "1 table")

    _ = output_of("import db people other.csv")
    expect output_of("profile db")
      == "{discarded} the table has changed\n" + work("people", 4, "1 table")
  })
}

test "a profile refuses settings that make no sense" with scenarios {
  option = each("--max-columns 0", "--tolerance 50", "--tolerance=-1", "--tolerance 0.001")
  with_people(() => expect run_command("profile db {option}").exit_code == 2)
}

// It may lack findings if it says so, but it can't have any others.
fn expect_part_of(partial: CommandResult, whole: Str) {
  if partial.stdout == whole {
    expect partial.exit_code == 0
  } else {
    expect partial.exit_code == 3 and partial.stdout.contains("Unfinished")
    for line in partial.stdout.lines() {
      expect whole.lines().has(line) or line.contains("Unfinished")
    }
  }
}

test "whatever stops a profile, and whatever changes next, it resumes to the right report"
    with scenarios {
  set_time_limit(120s)
  change = each(Change.all)
  with_machine(() => {
    expected = report_from_scratch(change)
    import_shops("db")
    simulate(() => { _ = run_command("profile db --save-every 0s") })

    _ = output_of("import db {change.table_name}", input: change.rows)
    expect_part_of(run_command("report db"), expected)
    expect not output_of("profile db").contains("damaged")
    expect output_of("report db") == expected
  })
}

test "a report beside a profile shows its progress, and a kill doesn't lose that" with scenarios {
  with_machine(() => {
    expected = report_from_scratch(:nothing)
    import_shops("db")
    scenarios.set_disk_fault(:slow(1s))
    profile = scenarios.start_command("profile db --save-every 0s")
    expect scenarios.becomes_true(
      10m,
      () => scenarios.read_file_bytes("db/findings/visits") is not none,
    )

    partial = run_command("report db")
    expect partial.stdout.contains("(code) is a key") and partial.stdout.contains("may be more")
    expect_part_of(partial, expected)

    profile.signal(:kill)
    scenarios.set_disk_fault(:ok)
    expect output_of("profile db").starts_with(work("shops", 0, "0 tables"))
    expect output_of("report db") == expected
  })
}

test "a profile stops if another program replaces a table under it" with scenarios {
  with_machine(() => {
    import_shops("db")
    scenarios.set_disk_fault(:slow(1s))
    profile = scenarios.start_command("profile db --save-every 0s")
    scenarios.wait_for(10m, () => scenarios.read_file_bytes("db/findings/shops") is not none)

    other = scenarios.read_file_bytes("db/tables/shops") else panic("it was imported")
    scenarios.write_file("db/tables/visits", other)
    expect profile.wait_for_exit(10m) == 1 and profile.stderr().contains("db/tables/visits")
    expect scenarios.read_file_bytes("db/findings/visits") is none
  })
}

test "a table that's copied with its findings is still compared with the original" with scenarios {
  with_people(() => {
    _ = output_of("profile db")
    for folder in ["db/tables", "db/findings"] { copy_file("{folder}/people", "{folder}/staff") }
    expect run_command("report db").exit_code == 3
    expect output_of("profile db").contains("because they were for another table")
    expect output_of("report db").contains("id fits people(id)")
  })
}

// What a profile of `people` saved before findings had their table's name.
const nameless_findings =
  "S1NGSU5EUzF7AAAAAAAAAGCcQj5AbuJ/hDnK7aYmS994kCfx6MIM9bjFAg5wfwlThA4TJHOaqPf+gjpebHkYZANi"
    + "RnBlb3BsZYJZlPf+YFggU0MJ2Xf8iZfNAB7/ffLTo/1+G6vRaQftSJmOcpsnSu6CJEte0aEC/byQ+4IGVTr+4EEA"
    + "AEMAAQJYIFNDCdl3/ImXzQAe/33y06P9fhur0WkH7UiZjnKbJ0ru"

test "findings that were saved without their table's name are kept" with scenarios {
  with_people(() => {
    saved = codec.from_base64(nameless_findings) else panic("it's base64")
    scenarios.write_file("db/findings/people", saved)
    expect output_of("profile db") == work("people", 0, "0 tables")
  })
}

test "removing findings/ and profiling again gets rid of forged findings" with scenarios {
  with_people(() => {
    _ = output_of("profile db")
    right = output_of("report db")
    if each(false, true) { remove_mark() }

    scenarios.main_host().run_function(() => {
      db = database.open_to_read("db")
      :current(saved) = db.load_findings("people", db.fingerprints()) else panic("it was profiled")
      var forged = saved
      forged.search.findings.push(Finding {
        rule: Rule { left: [1], right: none },
        offender_count: 0,
      })

      db.save_findings("people", forged)
    })

    expect output_of("report db").contains("(name) is a key")

    scenarios.main_host().run_function(() => io.remove_tree("db/findings"))
    expect output_of("profile db") == work("people", 7, "1 table")
    expect output_of("report db") == right
  })
}

type Name = first | twin | other

// Copies, renames and old backups can put any findings that were ever saved under any name.
test "whichever findings are put in a table's place, a profile ends with the right report"
    with scenarios {
  set_time_limit(120s)
  (from, to, changed) = (each(Name.all), each(Name.all), each(Name.all))
  with_machine(() => {
    var stored = Map<Text, Table>()
    for name in Name.all {
      import_random(edit stored, name.name, Int(name == :other), 6)
    }

    _ = output_of("profile db")
    copy_file("db/findings/{from.name}", "backup")

    import_random(edit stored, changed.name, 1, 6)
    _ = output_of("profile db")
    copy_file("backup", "db/findings/{to.name}")

    _ = output_of("profile db")
    expect_model_report(stored, max_columns: 3, percent: 1)
  })
}
