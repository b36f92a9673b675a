// Optional keys, in the report and the draft.
import codec
import server/scenarios { run_command }
import ../main { output_of, with_machine, work }
import ../model { Percent }
import ../samples { sparse_table }
import ../tables { Table }
import ./comparisons { expect_draft_follows_report, expect_draft_holds, expect_model_report }
import ./fixtures { FewRows, import_as_dump, people }

test "an optional key is reported and drafted after the ordinary keys" with scenarios {
  dump = "invoice_no,shop,order\nI7,north,a\n,north,b\n,north,c\nI8,south,a\n,south,b\nI9,south,c\n"
  with_machine(() => {
    expect output_of("import db orders", input: dump) == "orders: imported 6 rows\n"
    expect output_of("profile db") == work("orders", 19, "1 table")
    expect output_of("report db") == """
      Table orders: 6 rows
        Combinations of up to 3 columns, tolerance 1%
        Keys
          (shop, order) is a key
          (invoice_no) is unique where present, with a value in 3 rows

      """

    expect output_of("rules db")
      == "orders: (shop, order) is a key\norders: (invoice_no) is unique where present\n"
  })
}

test "an optional key may be a near miss too, and an empty text is a value" with scenarios {
  dump = """
    tax ref,badge,passport,phone,note,fax
    "",b1,,555,,
    ,b2,,555,,
    01,b3,,,,
    1,b4,P1,,,
    ,,P2,556,late,

    """

  with_machine(() => {
    expect output_of("import db staff", input: dump) == "staff: imported 5 rows\n"
    expect output_of("profile db --max-columns 1 --tolerance 20") == work("staff", 32, "1 table")
    expect output_of("report db") == """
      Table staff: 5 rows
        Combinations of up to 1 column, tolerance 20%
        Keys
          (badge) is a key, with a missing value in badge
          ("tax ref") is unique where present, with a value in 3 rows
          (passport) is unique where present, with a value in 2 rows
        Dependent columns
          fax never varies
          (passport) determines note
          (phone) determines note
        Near misses
          ("tax ref") is a key, except in 1 row
            row 5 repeats row 2: "tax ref"=NULL, badge=NULL, passport=P2, phone=556, note=late, fax=NULL

      """

    draft = output_of("rules db")
    expect draft == """
      staff: (badge) is a key
      staff: ("tax ref") is unique where present
      staff: (passport) is unique where present
      staff: fax never varies
      staff: (passport) determines note
      staff: (phone) determines note
      # staff: ("tax ref") is a key

      """

    expect_draft_holds(draft)
  })
}

test "an optional key comes before the keys that are perhaps by chance" with scenarios {
  with_machine(() => {
    _ = output_of(
      "import db t",
      input: "vat_no,desk,name\nV1,,Ann\nV2,b,Ann\nV3,c,Ann\n,d,Ann\n,d,Bo\n",
    )
    _ = output_of("profile db --tolerance 20")
    optional = "    (vat_no) is unique where present, with a value in 3 rows\n"
    longer = "    (desk, name) is a key, with a missing value in desk"
    expect output_of("report db").contains("  Keys\n{optional}{longer}, perhaps by chance")

    // With no near miss to cast doubt on it, the longer key comes first.
    _ = output_of("profile db --tolerance 0")
    expect output_of("report db").contains("  Keys\n{longer}\n{optional}")
  })
}

test "a lone optional key gets the heading, and goes once a value is repeated" with scenarios {
  dump = "vat_no\n" + List.filled_by(1200, row => "V{row}\n\n").join("")
  settings = "  Combinations of up to 3 columns, tolerance 1%\n"
  with_machine(() => {
    _ = output_of("import db t", input: dump)
    _ = output_of("profile db")
    expect output_of("report db")
      == "Table t: 2,400 rows\n{settings}"
        + "  Keys\n    (vat_no) is unique where present, with a value in 1,200 rows\n"

    _ = output_of("import db t", input: dump + "V0\n")
    stale = run_command("report db")
    expect stale.exit_code == 3 and not stale.stdout.contains("vat_no")

    _ = output_of("profile db")
    expect output_of("report db") == "Table t: 2,401 rows\n{settings}"
    expect output_of("rules db") == ""
  })
}

test "a key that contains an optional key is neither reported nor drafted" with scenarios {
  keys = "  Keys\n    (vat_no) is unique where present, with a value in 2 rows\n"
  with_machine(() => {
    _ = output_of("import db t", input: "vat_no,name\nV1,ann\nV2,ann\n,ann\n,bob\n")
    expect output_of("profile db") == work("t", 8, "1 table")
    expect output_of("report db").ends_with(keys)
    expect output_of("rules db") == "t: (vat_no) is unique where present\n"
    expect_draft_holds("t: (vat_no, name) is a key")

    _ = output_of("import db u", input: people)
    partial = run_command("report db")
    expect partial.exit_code == 3 and partial.stdout.contains("{keys}  Unfinished")
  })
}

// What a profile of the table below saved before there were optional keys.
const earlier_findings =
  "S1NGSU5EUzFrAAAAAAAAAIzgrr3f++ECLSNVWA7jJxhYxK7NNKLk2dAFImNOEJgZhQ4TJHOaqLfD9/6COl5seRhk"
    + "A2JBdIJZlPf+YFggU810/9I9lloq9M1YEi1HXjbxS45NSfUbsTU6QFvyrmCCJEte0WBCAAFBdFggU810/9I9lloq"
    + "9M1YEi1HXjbxS45NSfUbsTU6QFvyrmA="

test "a database that was profiled before there were optional keys has them" with scenarios {
  with_machine(() => {
    _ = output_of("import db t", input: "vat_no\nV1\n\n\nV2\n")
    saved = codec.from_base64(earlier_findings) else panic("it's base64")
    scenarios.write_file("db/findings/t", saved)
    expect output_of("report db")
      .ends_with("  Keys\n    (vat_no) is unique where present, with a value in 2 rows\n")
    expect output_of("rules db") == "t: (vat_no) is unique where present\n"
  })
}

test "the report and the draft are right for a table with many missing values" (
  seed: u32,
  row_count: FewRows,
  percent: Percent,
) with scenarios {
  set_time_limit(120s)
  var stored = Map<Text, Table>()
  stored["t"] = sparse_table(seed, row_count)
  with_machine(() => {
    import_as_dump("t", stored["t"])
    _ = output_of("profile db --tolerance {3 * percent}")
    expect_model_report(stored, max_columns: 3, percent: 3 * percent)
    expect_draft_follows_report()
  })
}
