fn read_whole(shown: Str) -> Text? {
  var scanner = scan.new(shown)
  raw = try read_text(edit scanner)
  if scanner.is_at_end() { raw } else { none }
}

test read_whole {
  "  order"          => "order"
  `"order"`          => "order"
  "NULL"             => "NULL"
  `" a  b "`         => " a  b "
  `"a\"\\n\n\u{1B}"` => "a\"\\n\n\u{1b}"
  ""                 => none
  "Rémy"             => none
  `"open`            => none
  `"open\"`          => none
  `"\t"`             => none
  `"\u41}"`          => none
  `"\u{41"`          => none
  `"\u{}"`           => none
  `"\u{d800}"`       => none
  `"\u{110000}"`     => none
  `"\u{100000041}"`  => none
}

test "any text reads back as it was shown" (raw: Text) { expect read_whole(text(raw)) == raw }

test "every character reads back as it was shown" {
  set_time_limit(120s)
  for code in 0..=0x10ffff {
    c = Char.of(u32(code)) else continue
    expect read_whole(text("{c}")) == "{c}"
  }
}
