import ./model
import ./samples { table_of }

fn is_found_as_optional_key(cells: Str) -> Bool {
  of_table(table_of("name {cells}".words().list())) == [0]
}

test is_found_as_optional_key {
  "a b - -"   => true
  "- 1 - 01"  => true
  "a b -"     => false
  "a b c d"   => false
  "a - - -"   => false
  "- - - -"   => false
  "a b - - a" => false
  ""          => false
}

test "counting finds the optional keys that comparing cells does, wherever the gaps are" {
  var rows: List<Str> = ["name"]
  for _ in 0..each(0..7) { rows.push(each("-", "a", "b")) }
  if each(false, true) { rows.push("c") }
  table = table_of(rows)
  expect of_table(table) == model.optional_keys(table)
}
