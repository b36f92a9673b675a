// Shows names and values from the database so that they can't be mistaken for each other, or for
// the text around them, and can't control a terminal.

const word_bytes =
  ascii_set_where(c => c is 'a'..='z' | 'A'..='Z' | '0'..='9' | '_' | '-' | '.' | '@')

// A plain word stands alone, and anything else is quoted.
pub fn text(raw: Str) -> Text {
  if not raw.is_empty() and raw != "NULL" and raw.skip(0, word_bytes) == raw.size { return raw }

  var quoted = "\""
  for c in raw.chars {
    match c {
      '"' | '\\' => quoted.add("\\{c}")
      '\n' => quoted.add("\\n")
      else => if c.is_unsafe_to_print() {
        quoted.add("\\u\{{Int(c).hex(1)}}")
      } else {
        quoted.push_char(c)
      }
    }
  }

  quoted + "\""
}

test text {
  "ann@example.org" => "ann@example.org"
  ""                => `""`
  "NULL"            => `"NULL"`
  "Saint-Rémy, 2"   => `"Saint-Rémy, 2"`
  "a\"\\\n\u{1b}"   => `"a\"\\\n\u{1b}"`
}
