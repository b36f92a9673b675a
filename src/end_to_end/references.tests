// References between tables, in the report and the draft.
import random
import server/scenarios { CommandResult, run_command }
import ../main { output_of, with_machine, work }
import ../samples
import ../tables { Table }
import ./comparisons { expect_draft_follows_report, expect_model_report }
import ./fixtures { import_as_dump }

const orders = "id,customer_id,shop\n1,2,north\n2,9,north\n3,,south\n4,2,south\n5,3,north\n"

test "the report has references, and drops them when their target changes" with scenarios {
  with_machine(() => {
    _ = output_of("import db customers", input: "id\n1\n2\n3\n4\n5\n5\n")
    _ = output_of("import db orders", input: orders)
    _ = output_of("import db stores", input: "code\nnorth\nsouth\n")
    _ = output_of("profile db --tolerance 25 --max-columns 1")
    expect output_of("report db").contains("""
        Likely references
          shop refers to stores(code)
        Near misses
          customer_id refers to customers(id) with its 1 repeat, except in 1 row
            row 2 has no match for customer_id=9: id=2, customer_id=9, shop=north
          (customer_id) is a key, except in 1 row
            row 4 repeats row 1: id=4, customer_id=2, shop=south
        Values that fit another column, perhaps by chance
          id fits customers(id) with its 1 repeat
          customer_id fits orders(id), except in 1 row
            row 2 has no match for customer_id=9: id=2, customer_id=9, shop=north

      Table stores
      """)

    without_rows = output_of("report db --rows 0")
    expect without_rows.contains("fits orders(id), except in 1 row\n")
      and not without_rows.contains("no match")

    _ = output_of("import db stores", input: "code\nwest\n")
    stale = run_command("report db")
    expect stale.exit_code == 3 and stale.stdout.contains("there may be more references")
    expect stale.stdout.contains("customer_id refers") and not stale.stdout.contains("shop refers")

    _ = output_of("drop db customers")
    expect not run_command("report db").stdout.contains("customers")
  })
}

// Two sales name a shop that doesn't exist, and two shops have the same code.
fn with_profiled_sales(scene: fn()) {
  shops = "code;city\nnorth;Lille\nsouth;Nice\neast;Lille\neast;Metz, FR\n"
  sales = "id,shop,n\n1,north,1\n2,south,1\n3,west,2\n4,east,2\n\n"
    + "5,north,1\n6,west,2\n7,south,1\n8,north,9\n"
  with_machine(() => {
    expect output_of("import db shops --separator semicolon", input: shops)
      == "shops: imported 4 rows\n"
    expect output_of("import db sales", input: sales) == "sales: imported 8 rows\n"
    expect output_of("profile db --tolerance 25")
      == work("sales", 15, "2 tables") + work("shops", 8, "2 tables")
    scene()
  })
}

test "a near reference comes before the other near misses, and one that only fits isn't drafted"
    with scenarios {
  with_profiled_sales(() => {
    expect output_of("report db --rows 1") == """
      Table sales: 8 rows
        Combinations of up to 3 columns, tolerance 25%
        Keys
          (id) is a key
        Near misses
          shop refers to shops(code) with its 1 repeat, except in 2 rows
            row 3 has no match for shop=west: id=3, shop=west, n=2
            and 1 more
          (shop) determines n, except in 1 row
            row 8 differs from row 1, which has n=1: id=8, shop=north, n=9
        Values that fit another column, perhaps by chance
          n fits sales(id), except in 1 row
            row 8 has no match for n=9: id=8, shop=north, n=9

      Table shops: 4 rows
        Combinations of up to 3 columns, tolerance 25%
        Keys
          (code, city) is a key, perhaps by chance: see the near miss "(code) is a key"
        Near misses
          (code) is a key, except in 1 row
            row 4 repeats row 3: code=east, city="Metz, FR"
          (city) is a key, except in 1 row
            row 3 repeats row 1: code=east, city=Lille

      """

    expect output_of("rules db") == """
      sales: (id) is a key
      # sales: shop refers to shops(code)
      # sales: (shop) determines n
      # shops: (code) is a key
      # shops: (city) is a key

      """
  })
}

test "a report keeps a table's other findings when a reference's target is replaced"
    with scenarios {
  with_profiled_sales(() => {
    expect output_of("import db shops", input: "code,city\nwest,\n") == "shops: imported 1 row\n"
    stdout = """
      Table sales: 8 rows
        Combinations of up to 3 columns, tolerance 25%
        Keys
          (id) is a key
        Near misses
          (shop) determines n, except in 1 row
        Values that fit another column, perhaps by chance
          n fits sales(id), except in 1 row
        Unfinished: there may be more references. Run `keyscan profile`.

      Table shops: 1 row
        Unfinished: the table has changed since it was profiled. Run `keyscan profile`.

      """

    expect run_command("report db --rows 0") == CommandResult { exit_code: 3, stdout }
    expect output_of("tables db") == """
      sales: 8 rows
        id: 8 different values, 0 missing
        shop: 4 different values, 0 missing
        n: 3 different values, 0 missing
      shops: 1 row
        code: 1 different value, 0 missing
        city: 0 different values, 1 missing

      """
  })
}

test "the report and the draft are right if many tables nearly fit each other" (seed: u32)
    with scenarios {
  set_time_limit(120s)
  with_machine(() => {
    var stored = Map<Text, Table>(), rng = random.new(seed)
    for name in ["a", "b", "c", "d", "e"] {
      ids = List.filled_by(30, id => id).filter(_ => not rng.chance(0.1))
      rows = ids.map(id => "{if id == 0 { "x" } else { "" }}{id} {rng.below(30)}")
      stored[name] = samples.table_of(["c0 c1"[..]] + rows.map(row => row[..]))
      import_as_dump(name, stored[name])
    }

    _ = output_of("profile db --tolerance 20")
    expect_model_report(stored, max_columns: 3, percent: 20)
    expect_draft_follows_report()
  })
}

test "a column of flattened JSON refers to the table that it's named after" with scenarios {
  with_machine(() => {
    dump = "id,vat_no,name,desk\n1,V1,ann,a\n2,V2,ann,b\n3,,ann,\n4,,bob,a\n"
    _ = output_of("import db customers", input: dump)
    _ = output_of(
      "import db orders",
      input: "customer.id,billing/customer/id,shop.id\n1,3,2\n2,4,3\n",
    )
    expect output_of("profile db")
      == work("customers", 30, "2 tables") + work("orders", 13, "2 tables")
    expect output_of("report db") == """
      Table customers: 4 rows
        Combinations of up to 3 columns, tolerance 1%
        Keys
          (id) is a key
          (name, desk) is a key, with a missing value in desk
          (vat_no) is unique where present, with a value in 2 rows

      Table orders: 2 rows
        Combinations of up to 3 columns, tolerance 1%
        Keys
          (customer.id) is a key
          ("billing/customer/id") is a key
          (shop.id) is a key
        Likely references
          customer.id refers to customers(id)
          "billing/customer/id" refers to customers(id)
        Values that fit another column, perhaps by chance
          shop.id fits customers(id)

      """

    expect output_of("rules db") == """
      customers: (id) is a key
      customers: (name, desk) is a key
      customers: (vat_no) is unique where present
      orders: (customer.id) is a key
      orders: ("billing/customer/id") is a key
      orders: (shop.id) is a key
      orders: customer.id refers to customers(id)
      orders: "billing/customer/id" refers to customers(id)

      """
  })
}

test "a value that has no match doesn't make a reference likely" with scenarios {
  with_machine(() => {
    _ = output_of("import db customers", input: "id\n1\n2\n3\n4\n5\n6\n7\n")
    _ = output_of("import db lines", input: "quantity\n1\n2\n1\n2\nN/A\n")
    _ = output_of("profile db --tolerance 20")
    expect output_of("report db --rows 0").ends_with("""
        Values that fit another column, perhaps by chance
          quantity fits customers(id), except in 1 row

      """)
  })
}

type Id = Int where 1 <= it <= 8

fn is_called_likely(cells: Str) -> Bool {
  _ = output_of("import db lines", input: "n\n{cells}")
  _ = output_of("profile db --tolerance 49")
  printed = output_of("report db")
  expect printed.contains("n refers to codes(id)") != printed.contains("n fits codes(id)")
  printed.contains("n refers to codes(id)")
}

test "a near miss is as likely as it would be without its offending rows" (
  ids: List<Id>,
  strays: List<u8>,
  are_numbers: Bool,
) with scenarios {
  set_time_limit(120s)
  matching = "1\n" + ids.map(id => "{id}\n").join("")
  prefix = if are_numbers { "9" } else { "x" }
  offending = strays.first_items(ids.size / 2).map(stray => "{prefix}{stray}\n").join("")
  with_machine(() => {
    _ = output_of("import db codes", input: "id\n1\n2\n3\n4\n5\n6\n7\n8\n")
    expect is_called_likely(matching + offending) == is_called_likely(matching)
  })
}
