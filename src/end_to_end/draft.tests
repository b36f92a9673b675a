// The list of rules that the `rules` command drafts.
import server/scenarios { CommandResult, run_command }
import ../main { output_of, with_machine, work }
import ../model { Percent }
import ../samples { RowCount }
import ../tables { Table }
import ./comparisons { expect_draft_follows_report, expect_draft_holds }
import ./fixtures {
  Change, FewRows, import_random, import_shops, report_from_scratch, with_returns,
}

test "a draft has the firm rules, and the near misses as remarks" with scenarios {
  with_returns(() => {
    expect output_of("profile db --max-columns 2 --tolerance 20")
      == work("lines", 65, "2 tables") + work("returns", 30, "2 tables")
    expect output_of("rules db") == """
      lines: (order, line) is a key
      lines: currency never varies
      # lines: "unit price" never varies
      # lines: (order, serial) is a key
      # lines: (line, customer) is a key
      # lines: (line, serial) is a key
      # lines: (customer, serial) is a key
      returns: (id) is a key
      returns: (replaces) is unique where present
      returns: replaces refers to returns(id)
      # returns: (order) is a key
      # returns: (line, replaces) is a key

      """

    _ = output_of("profile db --max-columns 1 --tolerance 20")
    expect not output_of("rules db").contains(",")
  })
}

fn no_draft() -> CommandResult {
  CommandResult { exit_code: 3, stderr: "keyscan: the profile is unfinished\n" }
}

test "nothing is drafted while any table's profile is unfinished" with scenarios {
  with_returns(() => {
    expect run_command("rules db") == no_draft()

    _ = output_of("profile db")
    scenarios.write_file("db/findings/returns", "")
    expect run_command("rules db") == no_draft()
  })
}

test "whatever stops a profile, there's a draft just if the report is finished" with scenarios {
  set_time_limit(120s)
  change = each(Change.all)
  with_machine(() => {
    _ = report_from_scratch(change)
    whole = CommandResult { stdout: output_of("rules fresh-{change.name}") }
    import_shops("db")
    simulate(() => { _ = run_command("profile db --save-every 0s") })

    // A later power cut could undo a killed profile's last save, between the report and the draft.
    scenarios.power_loss()
    _ = output_of("import db {change.table_name}", input: change.rows)
    is_finished = run_command("report db").exit_code == 0
    expect run_command("rules db") == if is_finished { whole } else { no_draft() }
  })
}

test "a draft is what the report says, and its plain lines hold" (
  seed: u32,
  row_count: FewRows,
  percent: Percent,
) with scenarios {
  set_time_limit(120s)
  with_machine(() => {
    var stored = Map<Text, Table>()

    // The second table is searched last, but is listed first.
    for at, name in ["z", "a"] {
      import_random(edit stored, name, seed, RowCount(row_count / (at + 1)))
      _ = output_of("profile db --tolerance {3 * percent}")
    }

    expect_draft_follows_report()
  })
}

test "a draft's lines hold, whatever the names" (drawn: Text) with scenarios {
  set_time_limit(120s)
  table = each("#a:(b),é", "NULL")
  names = [" {drawn}", "{drawn}\r\n# \"\\", "never", "refers to", "NULL"]
  header = names.map(name => `"` + name.replace(`"`, `""`) + `"`).join(",")
  with_machine(() => {
    _ = output_of("import db {table}", input: "{header}\na,a,0,x,\nb,a,0,x,\nc,b,0,y,\n")
    _ = output_of("profile db")
    draft = output_of("rules db")
    expect draft.lines().size == 6 and not draft.lines().any(line => line.starts_with("#"))
    expect_draft_holds(draft)
  })
}
