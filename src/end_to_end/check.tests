// Checking a list of rules.
import random
import server/scenarios { CommandResult, run_command }
import ../main { copy_file, disk_contents, failure, output_of, with_machine }
import ../model_check
import ../samples { RowCount }
import ../tables { Table }
import ./fixtures { FewRows, import_random, with_people, with_returns }

test "a check gives each rule a verdict and its rows, and changes no file" with scenarios {
  list = """
    lines: (order, line) is a key
    returns: (replaces) is unique where present
    returns: (replaces) is a key
    lines: (serial) is unique where present
    lines: (order) determines customer
    lines: currency never varies
    returns: (order, line) refers to lines(order, line)

    """

  stdout = """
    [holds] lines: (order, line) is a key
    [holds] returns: (replaces) is unique where present
    [broken in 2 rows] returns: (replaces) is a key
      row 3 repeats row 1: id=r3, order=NULL, line=9, replaces=NULL
      row 5 repeats row 1: id=r5, order=103, line=2, replaces=NULL
    [broken in 1 row] lines: (serial) is unique where present
      row 6 repeats row 2: order=103, line=1, customer=ann, serial=S1, "unit price"=5, currency=EUR
    [broken in 1 row] lines: (order) determines customer
      row 3 differs from row 4, which has customer=bob: order=102, line=1, customer=bo, serial=NULL, "unit price"=5, currency=EUR
    [holds] lines: currency never varies
    [broken in 2 rows] returns: (order, line) refers to lines(order, line)
      row 2 has no match for order=101, line=3: id=r2, order=101, line=3, replaces=r1
      row 5 has no match for order=103, line=2: id=r5, order=103, line=2, replaces=NULL
    7 rules checked, 4 broken

    """

  with_returns(() => {
    scenarios.write_file("rules.txt", list)
    original = disk_contents()
    expect run_command("check db rules.txt") == CommandResult { exit_code: 4, stdout }
    expect disk_contents() == original
  })
}

test "a check limits the offending rows as a report does" with scenarios {
  rule = "returns: (line, order) refers to lines(order, line)\n"
  (verdict, total) = ("[broken in 4 rows] {rule}", "1 rule checked, 1 broken\n")
  first = "  row 1 has no match for line=2, order=101: id=r1, order=101, line=2, replaces=NULL\n"
  with_returns(() => {
    expect run_command("check db --rows 1", input: rule)
      == CommandResult { exit_code: 4, stdout: "{verdict}{first}  and 3 more\n{total}" }
    expect run_command("check db --rows 0", input: rule)
      == CommandResult { exit_code: 4, stdout: verdict + total }
    expect run_command("check db --rows 0 --all-rows", input: rule)
      == run_command("check db --rows 4", input: rule)

    _ = output_of("import db t", input: "a\n" + "1\n".repeat(12))
    printed = run_command("check db", input: "t: (a) is a key").stdout
    expect printed.ends_with("  row 11 repeats row 1: a=1\n  and 1 more\n{total}")
  })
}

test "a check needs only its list and the tables that it names" with scenarios {
  with_returns(() => {
    scenarios.write_file("db/findings/returns", "")
    scenarios.write_file("db/tables/lines", "")
    expect output_of("check db", input: "returns: (id) is a key").starts_with("[holds]")
    expect run_command("check db", input: "returns: order refers to lines(order)")
      == failure("db/tables/lines is damaged, so import that table again")
    expect run_command("check db x") == failure("x: no such file or folder")
  })
}

test "a check prints an untidy list's rules in their usual form" with scenarios {
  list = each("", "\u{feff}")
    + "# for the handover\r\n\r\n  lines :( line,currency , \"unit price\",order )  is a key \r\n"
    + "\"returns\": (\"order\") refers to lines (order)\n"
    + "lines: (serial, order) is unique where present\nlines: (serial) determines \"unit price\""
  with_returns(() => {
    expect output_of("check db", input: list) == """
      [spare column "unit price"] lines: (line, currency, "unit price", order) is a key
      [holds] returns: order refers to lines(order)
      [holds] lines: (serial, order) is unique where present
      [holds] lines: (serial) determines "unit price"
      4 rules checked, 0 broken

      """
  })
}

test "a list is refused whole, at its first wrong line" with scenarios {
  (wrong, reason) = each(
    ("returns: (ID) is a key", "returns has no column named ID"),
    ("returns: (id) determines serial", "returns has no column named serial"),
    (`returns: "a b" never varies`, `returns has no column named "a b"`),
    ("returns: id refers to lines(id)", "lines has no column named id"),
    ("returns: id refers to orders(id)", "there's no table named orders"),
    (`"../tables/lines": (order) is a key`, `there's no table named "../tables/lines"`),
    (".keyscan-database: (a) is a key", "there's no table named .keyscan-database"),
    ("returns: (id) determines id", "id can't determine itself"),
  )

  list = "# draft\nreturns: (replaces) is a key\n\n{wrong}\n"
    + "returns: (order, line) refers to lines(order)\n"
  with_returns(() => expect run_command("check db", input: list) == failure("line 4: {reason}"))
}

test "a list with no rules is refused" with scenarios {
  list = each("", "\u{feff}", " \r\n", "# people: (id) is a key\n\n")
  with_people(() => expect run_command("check db", input: list) == failure("the list has no rules"))
}

test "a bare carriage return ends a list's line" with scenarios {
  with_people(() => {
    list = "# for the handover\rpeople: (id) is a key\rpeople: (name) is a key\r"
    stdout = """
      [holds] people: (id) is a key
      [broken in 1 row] people: (name) is a key
        row 3 repeats row 1: id=3, name=Ann
      2 rules checked, 1 broken

      """

    expect run_command("check db", input: list) == CommandResult { exit_code: 4, stdout }

    wrong = "# one\r\npeople: (id) is a key\n# three\r\rpeople: (ID) is a key\n"
    expect run_command("check db", input: wrong) == failure("line 5: people has no column named ID")
  })
}

table ListLine | text: Str {
  blank        | ""
  remark       | "# people: (id) is a key"
  holding      | "people: (id) is a key"
  broken       | "people: (name) is a key"
  wrong        | "people: (ID) is a key"
}

table LineEnd | text: Str {
  lf          | "\n"
  cr          | "\r"
  cr_lf       | "\r\n"
}

fn expect_check_of(lines: [ListLine], result: CommandResult) {
  rule_count = lines.count(line => line is :holding | :broken)
  broken_count = lines.count(line => line is :broken)
  if lines.find(:wrong) is some(at) {
    expect result == failure("line {at + 1}: people has no column named ID")
  } else if rule_count == 0 {
    expect result == failure("the list has no rules")
  } else {
    expect result.stdout.ends_with(
      "\n{rule_count.with_noun("rule")} checked, {broken_count} broken\n"
    )
    expect result.exit_code == if broken_count == 0 { 0 } else { 4 }
  }
}

test "however its lines end, a list passes just if it has rules and they all hold" with scenarios {
  set_time_limit(120s)
  (first_end, second_end) = (each(LineEnd.all), each(LineEnd.all))
  with_people(() => {
    for first in ListLine.all {
      for second in ListLine.all {
        for third in ListLine.all {
          list = "{first.text}{first_end.text}{second.text}{second_end.text}{third.text}"
          is_one_end = first_end == :cr and second == :blank and second_end == :lf
          lines: List<ListLine> = if is_one_end { [first, third] } else { [first, second, third] }
          expect_check_of(lines, run_command("check db", input: list))
        }
      }
    }
  })
}

fn expect_model_check(seed: u32, row_count: RowCount) {
  with_machine(() => {
    var stored = Map<Text, Table>(), rng = random.new(seed)
    import_random(edit stored, "long", seed, row_count)
    import_random(edit stored, "short", seed, RowCount(row_count / 2))
    list = List.filled_by(20, _ => model_check.random_rule(stored, edit rng))
    result = run_command("check db --all-rows", input: list.map(rule => rule.line).join("\n"))
    expect result.stdout == model_check.output(list) and result.stderr == ""
    expect result.exit_code == if list.all(rule => rule.offenses.is_empty()) { 0 } else { 4 }
  })
}

test "a check prints just what comparing cells finds" (seed: u32, row_count: FewRows)
    with scenarios {
  set_time_limit(120s)
  expect_model_check(seed, row_count)
}

test "a check of longer tables prints just what comparing cells finds" with scenarios {
  set_time_limit(120s)
  expect_model_check(u32(each(0..8)), 300)
}

test "an import or a drop waits for a check, but another check doesn't" with scenarios {
  rule = "people: (id) is a key\n"
  with_people(() => {
    checking = scenarios.start_command("check db")
    checking.type_text(rule)
    scenarios.wait(1s)
    expect output_of("check db", input: rule) == "[holds] {rule}1 rule checked, 0 broken\n"

    // The check reads the table well after its list has ended.
    changing = scenarios.start_command(each("import db people other.csv", "drop db people"))
    scenarios.wait(1m)
    scenarios.set_disk_fault(:slow(1s))
    checking.type_text(rule)
    checking.close_input()
    expect checking.wait_for_exit(10m) == 0 and changing.wait_for_exit(10m) == 0
    expect checking.stdout() == "[holds] {rule}[holds] {rule}2 rules checked, 0 broken\n"
  })
}

test "a check stops if another program replaces a table under it" with scenarios {
  with_returns(() => {
    _ = output_of("import db backup", input: "order\n7\n")
    checking = scenarios.start_command("check db")
    checking.type_text("returns: order refers to lines(order)\n")
    scenarios.wait(1s)

    path = each("db/tables/returns", "db/tables/lines")
    copy_file("db/tables/backup", path)
    checking.close_input()
    expect checking.wait_for_exit(1m) == 1 and checking.stderr().contains(path)
    expect checking.stdout() == ""
  })
}
