// The lines of a list of rules, which `rules` prints and `check` reads.
import scan { Scanner }
import ./display

// A rule as a list has it, with names in place of positions. `columns` is empty just for a column
// that never varies, which needs no others to determine it.
pub data ListedRule { table: Text, columns: List<Text>, kind: Kind }

pub type Kind =
  | key
  | unique_where_present
  | determines(column: Text)
  | refers_to(table: Text, columns: List<Text>)

pub data Refused { reason: Text }

pub fn ListedRule.line(self) -> Text {
  left = in_brackets(@columns)
  rule = match @kind {
    :key => "{left} is a key"
    :unique_where_present => "{left} is unique where present"
    :determines(right) if @columns.is_empty() => "{display.text(right)} never varies"
    :determines(right) => "{left} determines {display.text(right)}"
    :refers_to(table, columns) => {
      referring = if @columns is [column] { display.text(column) } else { left }
      "{referring} refers to {display.text(table)}{in_brackets(columns)}"
    }
  }

  "{display.text(@table)}: {rule}"
}

fn in_brackets(names: [Text]) -> Text { "({names.map(name => display.text(name)).join(", ")})" }

// Returns none for a blank line or a remark. It doesn't know which tables and columns there are.
pub fn read_line(line: [u8]) -> ListedRule? {
  if line.trim().first() is none | some('#') { return none }

  text = line.utf8() else fail Refused { reason: "the line isn't UTF-8" }
  var scanner = scan.new(text)
  rule = read_rule(edit scanner)
  if scanner.skip_to_token() is not none { fail expected("the end of the line", scanner) }
  if rule.kind is :determines(right) and rule.columns.has(right) {
    fail Refused { reason: "{display.text(right)} can't determine itself" }
  }

  if rule.kind is :refers_to(_, targets) and targets.size != rule.columns.size {
    (referring, referred) =
      (rule.columns.size.with_noun("column"), targets.size.with_noun("column"))
    fail Refused { reason: "{referring} can't refer to {referred}" }
  }

  rule
}

// A word's place says whether it's a name, so a column may be called `is`, `never` or `refers`.
fn read_rule(edit scanner: Scanner) -> ListedRule {
  table = read_name(edit scanner)
  if not scanner.eat_token(":") { fail expected("`:`", scanner) }

  has_brackets = scanner.skip_to_token() is some('(')
  columns: List<Text> = if has_brackets {
    read_brackets(edit scanner)
  } else {
    [read_name(edit scanner)]
  }

  if not has_brackets and eat_words(edit scanner, "never varies") {
    return ListedRule { table, columns: [], kind: :determines(columns[0]) }
  }

  kind: Kind = if eat_words(edit scanner, "refers to") {
    target = read_name(edit scanner)
    :refers_to(target, read_brackets(edit scanner))
  } else if not has_brackets {
    fail expected("`never varies` or `refers to`", scanner)
  } else if eat_words(edit scanner, "is a key") {
    :key
  } else if eat_words(edit scanner, "is unique where present") {
    :unique_where_present
  } else if eat_words(edit scanner, "determines") {
    :determines(read_name(edit scanner))
  } else {
    fail expected("`is a key`, `is unique where present`, `determines` or `refers to`", scanner)
  }

  ListedRule { table, columns, kind }
}

fn read_brackets(edit scanner: Scanner) -> List<Text> {
  if not scanner.eat_token("(") { fail expected("`(`", scanner) }

  var names = Set<Text>()
  loop {
    name = read_name(edit scanner)
    if names.has(name) {
      fail Refused { reason: "{display.text(name)} is repeated in brackets" }
    }

    names.add(name)
    if scanner.eat_token(")") { return names.keys() }
    if not scanner.eat_token(",") { fail expected("`,` or `)`", scanner) }
  }
}

fn read_name(edit scanner: Scanner) -> Text {
  start = scanner
  display.read_text(edit scanner) else fail expected("a plain or quoted name", start)
}

// Takes all of the words, or none of them.
fn eat_words(edit scanner: Scanner, words: Str) -> Bool {
  var ahead = scanner
  for word in words.words() {
    if not ahead.eat_keyword(word, display.word_bytes) { return false }
  }

  scanner = ahead
  true
}

fn expected(wanted: Str, scanner: Scanner) -> Refused {
  rest = scanner.rest.trim()
  found = if rest.is_empty() { "the end of the line" } else { display.text(rest) }
  Refused { reason: "expected {wanted}, but found {found}" }
}
