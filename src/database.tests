import system { FakeDisk }
import ./samples { table_of }

with Fs, Disk, FileInfo, FileControl = FakeDisk.new()

test "a table can be dropped from a database that has no room for its mark" {
  for name in ["big", "kept"] { save_table("db", TableName(name), table_of(["id", "1"])) }
  io.remove(mark_path("db"))

  // Unlike a real one, a full FakeDisk still makes folders.
  Fs.mkdir_above.answer_next(:failed(:full))
  drop_table("db", "big")
  expect open_to_read("db").table_names() == ["kept"]
}
