// Shows names and values from the database so that they can't be mistaken for each other, or for
// the text around them, and can't control a terminal.
import scan { Scanner }
import ./tables { Column, Table }

pub const word_bytes =
  ascii_set_where(c => c is 'a'..='z' | 'A'..='Z' | '0'..='9' | '_' | '-' | '.' | '@')

// A plain word stands alone, and anything else is quoted.
pub fn text(raw: Str) -> Text {
  if not raw.is_empty() and raw != "NULL" and raw.skip(0, word_bytes) == raw.size { return raw }

  var quoted = "\""
  for c in raw.chars {
    match c {
      '"' | '\\' => quoted.add("\\{c}")
      '\n' => quoted.add("\\n")
      else => if c.is_unsafe_to_print() {
        quoted.add("\\u\{{Int(c).hex(1)}}")
      } else {
        quoted.push_char(c)
      }
    }
  }

  quoted + "\""
}

// Reads what `text` wrote, after any spaces. Needless quotes make no difference.
pub fn read_text(edit scanner: Scanner) -> Text? {
  if not scanner.eat_token("\"") {
    word = scanner.eat_word(word_bytes)
    return if word.is_empty() { none } else { Text(word) }
  }

  var raw = ""
  while not scanner.eat("\"") {
    raw.push_char(try if scanner.eat("\\") { read_escape(edit scanner) } else { scanner.next() })
  }

  raw
}

fn read_escape(edit scanner: Scanner) -> Char? {
  match try scanner.next() {
    '"' => '"'
    '\\' => '\\'
    'n' => '\n'
    'u' => {
      if not scanner.eat("\{") { return none }
      code = try scanner.eat_until('}').parse_digits(16)
      if scanner.eat("}") { Char.of(try u32.of(code)) } else { none }
    }
    else => none
  }
}

pub fn cell(column: Column, index: Int) -> Text {
  value = column.cell(index).map(raw => text(raw)) else "NULL"
  "{text(column.name)}={value}"
}

pub fn row(table: Table, index: Int) -> Text {
  table.columns.map(column => cell(column, index)).join(", ")
}

pub fn and_more(count: Int) -> Text { "  and {count.with_commas()} more" }

test text {
  "ann@example.org" => "ann@example.org"
  ""                => `""`
  "NULL"            => `"NULL"`
  "Saint-Rémy, 2"   => `"Saint-Rémy, 2"`
  "a\"\\\n\u{1b}"   => `"a\"\\\n\u{1b}"`
}
