// Compares the report of the database `db` with the model, and its draft with its report.
import server/scenarios { run_command }
import ../facts
import ../main { failure, output_of }
import ../tables { Table }

// The report of the database states just what the model finds in the tables that were stored.
pub fn expect_model_report(stored: Map<Text, Table>, max_columns: Int, percent: Int) {
  expect facts.in_report(output_of("report db --all-rows"))
    == facts.expected(stored, max_columns, percent)
}

// The draft of the database has just what its report says, and its plain lines hold.
pub fn expect_draft_follows_report() {
  draft = output_of("rules db")
  expect draft == copied_from(output_of("report db --rows 0"))
  expect_draft_holds(draft)
}

// What a user would copy out of a report, if no name in it needs quotes.
fn copied_from(printed: Str) -> Text {
  var list = "", table = ""
  for line in printed.lines() {
    if line.strip_prefix("Table ") is some(rest) { table = rest.cut(':').0 }
    said = line.strip_prefix("    ") else continue
    if ["perhaps by chance", " fits ", "no column"].any(words => said.contains(words)) { continue }
    (rule, exception) = said.cut_text(", except in ")
    if exception is not none { list.add("# ") }
    list.add("{table}: {rule.cut_text(", with a ").0.cut_text(" with its ").0}\n")
  }

  list
}

pub fn expect_draft_holds(draft: Str) {
  plain = draft.lines().filter(line => not line.starts_with("# "))
  if plain.is_empty() {
    expect run_command("check db", input: draft) == failure("the list has no rules")
    return
  }

  expect output_of("check db", input: draft)
    == plain.map(line => "[holds] {line}\n").join("")
      + "{plain.size.with_noun("rule")} checked, 0 broken\n"
}
