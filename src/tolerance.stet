// How many rows may break a rule that still counts as a near miss.

// A percentage. A rule that half of the rows break isn't near to holding.
pub type Tolerance = Decimal(2) where 0 <= it < 50, "has to be at least 0 and below 50"

// `tested_rows` counts the rows that put the rule to the test.
pub fn allowance(tolerance: Tolerance, tested_rows: Size) -> Size {
  claim result == share(tolerance, tested_rows)

  Size(i128(tested_rows) * tolerance.units / 10_000)
}

// That percentage of the rows, rounded down.
pub spec fn share(tolerance: Tolerance, rows: Int) -> Int {
  opaque

  claim if rows >= 0 { 0 <= result <= rows }

  rows * tolerance.units / 10_000
}

pub proof fn share_grows(tolerance: Tolerance, fewer: Int, more: Int) {
  require 0 <= fewer <= more
  claim share(tolerance, fewer) <= share(tolerance, more)
}

test allowance {
  1, 99        => 0
  1, 100       => 1
  0.25, 1000   => 2
  0, 1_000_000 => 0
}
