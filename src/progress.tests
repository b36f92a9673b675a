fn digest(version: u8) -> Digest { [version; 32] }

fn orders() -> Progress {
  Progress {
    fingerprint: digest(1),
    settings: Settings { max_columns: 3, tolerance: 1 },
    search: Search { next: [0, 2] },
    links: Map.of_pairs([
      ("orders", Links { fingerprint: digest(1), references: [] }),
      ("shops", Links { fingerprint: digest(2), references: [] }),
    ]),
  }
}

fn read_with(orders_version: u8, shops_version: u8?) -> Saved {
  var tables = Fingerprints()
  tables["orders"] = digest(orders_version)
  if shops_version is some(version) { tables["shops"] = digest(version) }
  decode(orders().encode(), "orders", tables)
}

test "findings are kept while their tables stay the same" {
  expect read_with(1, 2) == :current(orders())
}

test "all of a table's findings go when it changes" { expect read_with(9, 2) == :outdated }

test "only the references to a table go when that one changes or is dropped" {
  var expected = orders()
  _ = expected.links.swap_remove("shops")
  expect read_with(1, each(some(u8(9)), none)) == :current(expected)
}

test "damaged findings aren't used" {
  var saved = orders().encode()
  saved[each(0..saved.size)] ^= 1
  expect decode(saved, "orders", Map.of_pairs([("orders", digest(1))])) == :damaged
}
