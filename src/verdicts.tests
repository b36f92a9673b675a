import ./samples { table_of }

fn label_for(rule: Str, rows: [Str]) -> Text {
  listed = rule_list.read_line("t: {rule}") else panic("it's a rule")
  judge(listed, table_of(rows), []).label()
}

test label_for {
  "(a) is a key", ["a", "1", "-", "-", "-"]                             => "[broken in 2 rows]"
  "(a) is unique where present", ["a", "1", "-", "-"]                   => "[holds]"
  "(a, b) is unique where present", ["a b", "1 -", "1 -", "1 x", "1 x"] => "[broken in 1 row]"
  "(a) determines b", ["a b", "- x", "- -"]                             => "[broken in 1 row]"
  "a never varies", ["a", "-", "-"]                                     => "[holds]"
}

test "the spare column is the rule's last that a key can do without" {
  rows: List<Str> = ["a b c", "1 x p", "2 x p", "3 y p"]
  expect label_for("(b, c, a) is a key", rows) == "[spare column c]"
  expect label_for("(c, b, a) is a key", rows) == "[spare column b]"
  expect label_for("(b, c) is a key", rows) == "[broken in 1 row]"
  expect label_for(each("(a, b) is unique where present", "(a, b) determines c"), rows) == "[holds]"
}

test "a table of no rows or one breaks no key, and only a longer key has a spare column" {
  rows: List<Str> = if each(true, false) { ["a b"] } else { ["a b", "1 -"] }
  expect label_for(each("(a) is a key", "(a) determines b", "b never varies"), rows) == "[holds]"
  expect label_for("(b, a) is a key", rows) == "[spare column a]"
}
