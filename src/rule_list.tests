// The line as `check` would print it, or why it's refused.
fn reprint(line: [u8]) -> Text {
  rule = read_line(line) catch e { return e.reason }
  rule?.line() else "skipped"
}

test "each form of rule is printed as it's read" {
  line = each(
    "lines: (order, line) is a key",
    "customers: (vat_no) is unique where present",
    "customers: (zip) determines city",
    "orders: currency never varies",
    "returns: (order, line) refers to lines(order, line)",
    "t: a refers to t(a)",
    `"#t: u": ("a, b", "NULL") determines ") is a key"`,
  )

  expect reprint(line) == line
}

test "needless quotes, spaces, blank lines and remarks make no difference" {
  expect reprint("\t t :( b,\"a\" , c )is   a\tkey \r") == "t: (b, a, c) is a key"
  expect reprint(`"t": ("a") refers to u (b)`) == "t: a refers to u(b)"
  expect reprint(each("", " \t\r", "#", "  # t: (a) is a key")) == "skipped"
  expect reprint(['#', 0xe9]) == "skipped"
}

test reprint {
  "t: (a, b, \"a\") is a key"   => "a is repeated in brackets"
  "t: (a, b) refers to u(c, c)" => "c is repeated in brackets"
  "t: (a, b) determines b"      => "b can't determine itself"
  "t: (a, b) refers to u(c)"    => "2 columns can't refer to 1 column"
  "t: a refers to u(c, d)"      => "1 column can't refer to 2 columns"
  "t (a) is a key"              => "expected `:`, but found \"(a) is a key\""
  "t: () is a key"              => "expected a plain or quoted name, but found \") is a key\""
  "t: (a b) is a key"           => "expected `,` or `)`, but found \"b) is a key\""
  "t: a is a key"               => "expected `never varies` or `refers to`, but found \"is a key\""
  "t: a refers to u"            => "expected `(`, but found the end of the line"
  "t: (a) is a key # sure"      => "expected the end of the line, but found \"# sure\""
  ['t', 0xe9]                   => "the line isn't UTF-8"
}

test "a line that's nearly a rule is refused" {
  line = each(
    "(a) is a key",
    "t:",
    "t: (a,) is a key",
    "t: (a) is a",
    "t: (a) isa key",
    "t: (a) is a keys",
    "t: (a) IS A KEY",
    "t: (a) is a key, except in 1 row",
    "t: (a) is unique",
    "t: (a) never varies",
    "t: a determines b",
    "t: (a) determines (b)",
    "t: (a) determines b, c",
    "t: (a) determinesb",
    "t: a refers tou(b)",
    "t: a fits u(b)",
    `t: "a never varies`,
  )

  expect read_line(line) fails Refused { .. }
}

fn expect_every_form_reads_back(table: Str, first: Str, more: [Text]) {
  columns = Set.of([Text(first)] + more).keys()
  rules = [
    ListedRule { table, columns, kind: :key },
    ListedRule { table, columns, kind: :unique_where_present },
    ListedRule { table, columns: columns[1..], kind: :determines(first) },
    ListedRule { table, columns, kind: :refers_to(first, columns.reversed()) },
  ]

  for rule in rules {
    expect rule.line().lines().size == 1 and not rule.line().has('\r')
    expect read_line(rule.line()) == rule
  }
}

test "a rule reads back, whatever its names" (table: Text, first: Text, more: List<Text>) {
  expect_every_form_reads_back(table, first, more)
}

test "a rule reads back if its names look like a list's own words and marks" {
  names = "is a key never varies refers to determines # : ( ) , \" \\ \u{feff}".words().list()
  (table, first) = (each(names), each(names))
  expect_every_form_reads_back(table, first, [])
  expect_every_form_reads_back(table, first, [table])
}
