import system { FakeDisk }
import ./model
import ./samples { RowCount, random_table }

with Fs, Disk, FileInfo, FileControl = FakeDisk.new()

test "a reference's offenders are the rows whose value the target lacks" (
  seed: Int,
  row_count: RowCount,
) {
  table = random_table(seed, row_count)
  (column, target) = (table.columns[0], table.columns[1])
  expected = List
    .filled_by(row_count, row => row)
    .filter(row => column.cell(row) is some(value) and not target.values.has(value))
  expect find_by_merging(column, target) == expected
}

test "a Finder agrees with looking up each cell, however often a target comes up" (
  seed: u32,
  row_count: RowCount,
) {
  set_time_limit(120s)

  // The first and the last are the same, so they have the same fingerprint.
  stored =
    [0, 1, 0].map(offset => random_table(Int(seed) + offset, RowCount(row_count / (offset + 1))))
  for at, table in stored { table_file.save("./t{at}", table) }
  files = List.filled_by(stored.size, at => table_file.open("./t{at}"))

  var finder = Finder()
  for at, from in stored {
    for other, to in stored {
      for column in 0..from.columns.size {
        for target_column in 0..to.columns.size {
          expected = model.unmatched_in_column(from, column, to, target_column)
          reference = Reference { column, target_column, offender_count: expected.size }
          expect finder.offending_rows(from, files[at].fingerprint, files[other], reference)
            == expected
        }
      }
    }

    expect finder.referring.size == from.columns.size
  }
}
