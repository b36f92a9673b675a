import ./samples { table_of }

test is_named_after {
  "customer_id", "customers", "id"       => true
  "BillingCustomerID", "customer", "no"  => true
  "parent category", "categories", "id"  => true
  "address_no", "addresses", "no"        => true
  "sku", "products", "SKU"               => true
  "FKCustomerID", "customers", "id"      => true
  "billingcustomerid", "customers", "id" => true
  "first_order_line", "OrderLines", "id" => true
  "année_d'été", "étés", "id"            => true
  "stat_id", "states", "id"              => true
  "PRÉCOMMANDE_ID", "commandes", "id"    => true
  "Élève_id", "élèves", "id"             => false
  "id", "customers", "id"                => false
  "customer_age", "customers", "id"      => false
  "quantity", "s", "id"                  => false
}

fn fits(cells: [Str], value_count: Size) -> Bool {
  target = TargetFacts { table_name: "t1", column_name: "c1", value_count }
  is_likely(table_of(["c2"[..]] + cells).columns[0], [], target)
}

test "where names say nothing, the values decide whether a reference is likely" {
  expect fits(["FR"], 200)
  expect fits(["1", "2", "1", "2"], 4)
  expect not fits(["1", "2", "1", "2"], 5)
  expect not fits(["1", "2", "3", "4"], 4)
}

test "a likely reference's repeats outnumber a tenth of its rows, rounded up" {
  expect not fits("1 2 3 4 5 6 7 8 9 10 11 12 13 1 2".words().list(), 14)
  expect fits("1 2 3 4 5 6 7 8 9 10 11 12 1 2 3".words().list(), 14)
}

test "a word that merely ends like a table's name isn't named after it" {
  expect not is_named_after("report_id", "ports", "id")
  expect not is_named_after("discount", "counts", "id")
}

// Some of these end with others.
type Word = port | report | count | discount | age | page | order | border
type Style = snake | upper | spaced | dotted | camel

fn spell(words: [Str], style: Style) -> Text {
  match style {
    :snake => words.join("_")
    :upper => words.join("_").upper_ascii()
    :spaced => words.join(" ")
    :dotted => "{words[0]}.{words[1..].join("-")}"
    :camel => words.map(word => word[..1].upper_ascii() + word[1..]).join("")
  }
}

test "however it's spelled, a column is named after just the table that its last noun names" (
  first: Word,
  noun: Word,
  table: Word,
  has_id: Bool,
  style: Style,
) {
  var words: List<Str> = [first.name, noun.name]
  if has_id { words.push("id") }
  expect is_named_after(spell(words, style), "{table.name}s", "id") == (noun == table)
}

test "a dot or a slash counts as an underscore does, anywhere in any of the names" {
  columns =
    "line_id order_line_id _order_line order_line_no line_no _id id_ Order_LineID a_border_id"
  (in_column, in_table, in_target) = (each("_", ".", "/"), each("_", ".", "/"), each("_", ".", "/"))
  for column in columns.words() {
    for table in "orders lines order_lines _lines lines_ _".words() {
      for target in "id _id no line_no".words() {
        respelled = is_named_after(
          column.replace("_", in_column),
          table.replace("_", in_table),
          target.replace("_", in_target),
        )
        expect respelled == is_named_after(column, table, target)
      }
    }
  }
}
