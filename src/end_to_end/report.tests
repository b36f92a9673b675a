// The report's keys, dependencies and near misses.
import server/scenarios { CommandResult, run_command }
import ../main { output_of, with_machine }
import ../model { Percent }
import ../samples { RowCount }
import ../tables { Table }
import ./comparisons { expect_model_report }
import ./fixtures { FewRows, import_random, with_people }

const customers = """
  id,email,zip,city,shop
  1,ann@x,75,Paris,north
  2,bo@x,75,Paris,north
  3,cy@x,69,Lyon,north
  4,ann@x,69,Lyon,north
  5,di@x,75,Paris,north
  6,ed@x,75,"Paris, FR",north
  7,,69,Lyon,north
  8,bo@x,69,Lyon,north
  """

test "the report has the rules that hold, and near misses with their rows" with scenarios {
  with_machine(() => {
    _ = output_of("import db customers", input: customers)
    _ = output_of("profile db --tolerance 25")
    expect output_of("report db") == """
      Table customers: 8 rows
        Combinations of up to 3 columns, tolerance 25%
        Keys
          (id) is a key
          (email, zip) is a key, with a missing value in email, perhaps by chance: see the near miss "(email) is a key"
          (email, city) is a key, with a missing value in email, perhaps by chance: see the near miss "(email) is a key"
        Dependent columns
          shop never varies
          (city) determines zip
        Near misses
          (email) is a key, except in 2 rows
            row 4 repeats row 1: id=4, email=ann@x, zip=69, city=Lyon, shop=north
            row 8 repeats row 2: id=8, email=bo@x, zip=69, city=Lyon, shop=north
          (zip) determines city, except in 1 row
            row 6 differs from row 1, which has city=Paris: id=6, email=ed@x, zip=75, city="Paris, FR", shop=north

      """

    expect output_of("report db --rows 1").contains("shop=north\n      and 1 more\n")
    expect not output_of("report db --rows 0").contains("row 4")
    expect output_of("report db --rows 1 --all-rows") == output_of("report db")

    _ = output_of("profile db --tolerance 25 --max-columns 1")
    expect not output_of("report db").contains("(email, zip)")
  })
}

test "a dependency that adds to a near miss is marked, and a missing value is shown"
    with scenarios {
  with_machine(() => {
    _ = output_of("import db t", input: "kind,state\n" + "a,on\nb,on\n".repeat(3) + "c,\n")
    _ = output_of("profile db --tolerance 20")
    expect output_of("report db").ends_with("""
        Dependent columns
          (kind) determines state, perhaps by chance: see the near miss "state never varies"
        Near misses
          state never varies, except in 1 row
            row 7 differs from row 1, which has state=on: kind=c, state=NULL

      """)
  })
}

test "a table of no rows or one has no rules to show" with scenarios {
  with_machine(() => {
    _ = output_of("import db t", input: each("a,b\n", "a,b\n1,2\n"))
    _ = output_of("profile db")
    expect output_of("report db")
      .ends_with("Keys\n    no column is needed to tell so few rows apart\n")
  })
}

fn unfinished(row_count: Int, reason: Str) -> CommandResult {
  stdout = "Table people: {row_count} rows\n  Unfinished: {reason}. Run `keyscan profile`.\n"
  CommandResult { exit_code: 3, stdout }
}

test "a report shows no findings that it can't trust, and says so" with scenarios {
  with_people(() => {
    expect run_command("report db") == unfinished(3, "the table hasn't been profiled")

    _ = output_of("profile db")
    expect output_of("report db").contains("(id) is a key")
    _ = output_of("import db people other.csv")
    expect run_command("report db") == unfinished(2, "the table has changed since it was profiled")

    scenarios.write_file("db/findings/people", "")
    expect run_command("report db") == unfinished(2, "the saved findings are damaged")
  })
}

// The second profile goes further in one table, and finds the other changed.
fn profile_twice_against_model(seed: u32, row_count: RowCount, percent: Percent) {
  with_machine(() => {
    var stored = Map<Text, Table>()
    import_random(edit stored, "kept", seed, row_count)
    for max_columns in [1, 3] {
      import_random(edit stored, "changed", Int(seed) + max_columns, RowCount(row_count / 2))
      _ = output_of("profile db --max-columns {max_columns} --tolerance {percent}")
      expect_model_report(stored, max_columns, percent)
    }
  })
}

test "the report states just what trying everything finds" (
  seed: u32,
  row_count: FewRows,
  percent: Percent,
) with scenarios {
  set_time_limit(120s)
  profile_twice_against_model(seed, row_count, percent)
}

test "the report agrees with the model on tables long enough for samples and near misses"
    with scenarios {
  set_time_limit(120s)
  profile_twice_against_model(u32(each(0..12)), 200, 8)
}
