import system { FakeDisk }
import ./samples { table_of }

with Fs, Disk, FileInfo, FileControl = FakeDisk.new()

fn people() -> Table { table_of(["id name", "1 Ann", "2 -", "3 Ann"]) }

fn load(path: Path) -> Table { open(path).read_table() }

fn fingerprint_of(rows: [Str]) -> Digest {
  save("t", table_of(rows))
  open("t").fingerprint
}

test "a table reads back, and its header describes it" {
  save("t", people())
  file = open("t")
  expect file.read_table() == people()
  expect file.summaries()[1] == ColumnSummary { name: "name", value_count: 1, missing_count: 1 }
}

test "any change to a table changes its fingerprint" {
  original = fingerprint_of(["a b", "1 x", "2 y"])
  expect fingerprint_of(["a b", "1 x", "2 y"]) == original
  expect fingerprint_of(["a b", "1 y", "2 x"]) != original
  expect fingerprint_of(["a b", "1 x", "2 z"]) != original
  expect fingerprint_of(["a b", "1 x", "2 -"]) != original
  expect fingerprint_of(["a c", "1 x", "2 y"]) != original
  expect fingerprint_of(["a b", "1 x", "2 y", "2 y"]) != original
}

test "damage anywhere in the file is reported" {
  save("t", people())
  whole = io.read("t")
  for at in 0..whole.size {
    var changed = copy whole
    changed[at] ^= 0x40
    for contents in [changed, copy whole[..at], whole + [0]] {
      io.save("t", contents)
      expect load("t") fails Damaged { path: "t" }
    }
  }
}
