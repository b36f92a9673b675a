import ./samples { table_of }

// 1,000 rows, of which the last has the wrong city for its zip, and repeats an id.
fn addresses() -> Table {
  var rows: List<Text> = ["id zip city noise"]
  for row in 0..999 { rows.push("{row} {row % 50} {row % 10} {row % 7}") }
  rows.push("0 49 0 0")
  table_of(rows.map(row => row[..]))
}

fn candidates(rights: [Int?], may_miss: Bool) -> List<Candidate> {
  rights.map(right => Candidate { right, may_miss })
}

test "a sample disproves hopeless rules without a scan" {
  table = addresses()
  var scanner = Scanner(table, 1)
  expect scanner.scan(table, [1], candidates([none, some(0), some(3)], true)) == []
  expect scanner.work == Work { disproved_by_sample: 3, scanned: 0 }
}

test "a rule that passes on the sample is still broken by the last row" {
  table = addresses()
  var scanner = Scanner(table, 1)
  expect scanner.scan(table, [1], candidates([some(2)], false)) == []
  expect scanner.work == Work { disproved_by_sample: 0, scanned: 1 }
  expect scanner.scan(table, [1], candidates([some(2)], true))
    == [Survivor { right: 2, offender_count: 1 }]
}

test "a near key doesn't nearly determine everything, and a key's dependencies are left out" {
  table = addresses()
  var scanner = Scanner(table, 1)
  expect scanner.scan(table, [0], candidates([none, some(1)], true))
    == [Survivor { right: none, offender_count: 1 }]
  expect scanner.scan(table, [0, 1], candidates([none, some(2)], true))
    == [Survivor { right: none, offender_count: 0 }]
}
