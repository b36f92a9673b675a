import system { FakeDisk }
import ./samples { RowCount, UncheckedColumn, random_table, table_of }

with Fs, Disk, FileInfo, FileControl = FakeDisk.new()

fn people() -> Table { table_of(["id name", "1 Ann", "2 -", "3 Ann"]) }

fn load(path: Path) -> Table { open(path).read_table() }

fn fingerprint_of(rows: [Str]) -> Digest {
  save("t", table_of(rows))
  open("t").fingerprint
}

test "a table reads back, and its header describes it" {
  save("t", people())
  file = open("t")
  expect file.read_table() == people()
  expect file.summaries()[1] == ColumnSummary { name: "name", value_count: 1, missing_count: 1 }
}

test "any change to a table changes its fingerprint" {
  original = fingerprint_of(["a b", "1 x", "2 y"])
  expect fingerprint_of(["a b", "1 x", "2 y"]) == original
  expect fingerprint_of(["a b", "1 y", "2 x"]) != original
  expect fingerprint_of(["a b", "1 x", "2 z"]) != original
  expect fingerprint_of(["a b", "1 x", "2 -"]) != original
  expect fingerprint_of(["a c", "1 x", "2 y"]) != original
  expect fingerprint_of(["a b", "1 x", "2 y", "2 y"]) != original
}

test "damage anywhere in the file is reported" {
  save("t", people())
  whole = io.read("t")
  for at in 0..whole.size {
    var changed = copy whole
    changed[at] ^= 0x40
    for contents in [changed, copy whole[..at], whole + [0]] {
      io.save("t", contents)
      expect load("t") fails Damaged { path: "t" }
    }
  }
}

// Writes a table of one column, whose checksums are right whatever it holds.
fn save_unchecked(row_count: Size, column: UncheckedColumn, missing_count: Size = 0) {
  encoded = bytes.encode(column)
  summary = ColumnSummary { name: "a", value_count: column.values.size, missing_count }
  block = Block { column: summary, size: encoded.size, digest: sha256.sha256(encoded) }
  io.save("t", envelope.wrap(label, bytes.encode(Header { row_count, blocks: [block] })) + encoded)
}

test "a file that makes no sense is damaged, even if its checksums are right" {
  save_unchecked(2, UncheckedColumn { values: ["x", "y"], codes: [2, 1] })
  expect load("t") == table_of(["a", "y", "x"])

  save_unchecked(2, UncheckedColumn { values: ["y", "x"], codes: [2, 1] })
  expect load("t") fails Damaged { path: "t" }
  save_unchecked(3, UncheckedColumn { values: ["x", "y"], codes: [2, 1] })
  expect load("t") fails Damaged { path: "t" }
  io.save("t", envelope.wrap(label, "not a header"))
  expect load("t") fails Damaged { path: "t" }
}

test "a header that miscounts a column's cells is damaged" {
  column = UncheckedColumn { values: ["x"], codes: [1, 1] }
  save_unchecked(2, column, missing_count: 1)
  expect load("t") fails Damaged { path: "t" }

  // A search for references reads single columns, and goes by the header alone for the others.
  save_unchecked(1, column)
  expect open("t").read_column(0) fails Damaged { path: "t" }
  save_unchecked(2, column, missing_count: 2)
  expect open("t") fails Damaged { path: "t" }
}

// This is what `reads_agree` takes for granted. If real files didn't meet it, the claims that have
// it as their condition would say nothing.
test "each header and column that's read is the stored table's" (seed: Int, row_count: RowCount) {
  table = random_table(seed, row_count)
  save("t", table)
  file = open("t")
  expect file.row_count() == row_count and file.summaries().size == table.columns.size
  for at, column in table.columns {
    expect file.read_column(at) == column
    expect file.summary(at) == ColumnSummary {
      name: column.name,
      value_count: column.values.size,
      missing_count: column.missing_count(),
    }
  }
}
