import ./model { Found, Percent }
import ./samples { RowCount, random_table, table_of }
import ./tolerance { Tolerance }

type MaxColumns = Int where 1 <= it <= 6

data Outcome { found: List<Found>, step_count: Int, tried_count: Int }

fn listed(search: Search) -> List<Found> {
  search.findings.map(each => (each.rule.left, each.rule.right, Int(each.offender_count)))
}

fn search_all(table: Table, max_columns: Size, percent: Percent) -> Outcome {
  var search = Search {}, knowledge = Knowledge([]), step_count = 0
  var scanner = Scanner(table, Tolerance.units(100 * percent))
  while not search.is_finished(table.columns.size, max_columns) {
    search.step(table, edit knowledge, edit scanner)
    step_count += 1
  }

  found = listed(search)
  Outcome {
    found,
    step_count,
    tried_count: scanner.work.disproved_by_sample + scanner.work.scanned,
  }
}

fn expect_model_findings(table: Table, max_columns: Size, percent: Percent) {
  found = search_all(table, max_columns, percent).found
  expected = model.findings(table, max_columns, percent)
  expect Set.of(found) == expected and found.size == expected.size
}

test "the search finds just what trying everything finds" (
  seed: Int,
  row_count: RowCount,
  max_columns: MaxColumns,
  percent: Percent,
) {
  set_time_limit(120s)
  expect_model_findings(random_table(seed, row_count), max_columns, percent)
}

test "the search agrees with the model on tables long enough for samples and near misses" {
  set_time_limit(120s)
  expect_model_findings(random_table(each(0..30), 250), 3, 4)
}

test "a search that's resumed after every step finds the same" (seed: Int, row_count: RowCount) {
  table = random_table(seed, row_count)
  var search = Search {}
  while not search.is_finished(table.columns.size, 4) {
    var knowledge = Knowledge(search.findings), scanner = Scanner(table, 4)
    search.step(table, edit knowledge, edit scanner)
  }

  expect listed(search) == search_all(table, 4, 4).found
}

test "the search finds keys of one and two columns, a dependency and a constant" {
  table = table_of([
    "id order line customer shop",
    "1 1 1 ann x",
    "2 1 2 ann x",
    "3 2 1 bo x",
    "4 2 2 bo x",
    "5 3 1 ann x",
  ])

  expect search_all(table, 3, 0).found
    == [([], some(4), 0), ([0], none, 0), ([1], some(3), 0), ([1, 2], none, 0)]
}

test "two missing values are equal, so they don't tell rows apart" {
  expect search_all(table_of(["a", "1", "-", "-"]), 3, 0).found == []
}

test "nothing that contains a key is tried" {
  outcome = search_all(table_of(["a b c d", "1 1 1 1", "2 2 2 2"]), 4, 0)
  expect outcome.tried_count == 5 + 4 * 4  // These are the rules with no column or one on the left.
}

test "a wide table of one row takes a step for each size of combination" {
  header = List.filled_by(200, column => "c{column}").join(" ")
  outcome = search_all(table_of([header, header]), 200, 0)
  expect outcome.found == [([], none, 0)] and outcome.step_count == 201
}
