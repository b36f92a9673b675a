// Finds the unmatched rows of the references that a profile found, for a report or a draft. Each
// of those has one column, but there may be very many. `check` uses row_matching.stet instead.
//
// Where ids have gaps, every table nearly fits every other, and there's no time to read and merge
// the two columns for each pair. So the values of a target that keeps coming up are numbered, and
// compared as sets of bits.
import bitset { BitSet }
import ./envelope { Digest }
import ./references { Reference, unmatched_rows }
import ./table_file { TableFile, Versions, reads_agree }
import ./tables { Column, Table }

// Numbering takes longer than a plain comparison by `find_by_merging`, and more memory, so a target
// gets this many of those first.
const plain_comparisons = 3

// A column of the table that has this fingerprint.
data Place { fingerprint: Digest, column: Int }

// The numbers of a column's values, and the rows that have each.
type NumberedColumn { numbers: BitSet, rows: Map<Size, List<Size>> }

// A value's number is its position in `values`. `referring` has the columns of one table at a time.
pub type Finder {
  values: Set<Text> = Set(),
  comparisons: Map<Place, Int> = Map(),
  targets: Map<Place, BitSet> = Map(),
  referring: Map<Place, NumberedColumn> = Map(),
}

pub spec fn Finder.is_right(self, versions: Versions) -> Bool {
  opaque
  (every place, target in @targets {
    place.column_in(versions) is some(column) and is_set_of(target, column, @values.keys())
  })
    and every place, numbered in @referring {
      place.column_in(versions) is some(column) and numbered.is_of(column, @values.keys())
    }
}

// It's still right if it was at first.
pub spec fn Finder.stays_right(self, first: Finder, versions: Versions) -> Bool {
  if reads_agree(versions) and first.is_right(versions) { @is_right(versions) }
}

spec fn Place.column_in(self, versions: Versions) -> Column? {
  (try versions.get(@fingerprint)).columns.get(@column)
}

// These are just the rows of `table` that break its reference to the table in `file`.
pub spec fn are_the_offenders(
  rows: [Int],
  table: Table,
  file: TableFile,
  reference: Reference,
  versions: Versions,
) -> Bool {
  opaque
  if versions.get(file.fingerprint) is some(to) and reference.is_exact(table, to) {
    rows.size == reference.offender_count
      and rows
        == unmatched_rows(table.columns[reference.column], to.columns[reference.target_column])
  }
}

pub fn Finder.new() -> Finder {
  claim every versions: Versions { result.is_right(versions) }

  Finder {}
}

// `fingerprint` is that of `table`, and `file` has the reference's target.
pub fn Finder.offending_rows(
  edit self,
  table: Table,
  fingerprint: Digest,
  file: TableFile,
  reference: Reference,
) -> List<Int> {
  claim every versions: Versions {
    if succeeds
        and reads_agree(versions)
        and (old self).is_right(versions)
        and versions.get(fingerprint) == table {
      @is_right(versions) and are_the_offenders(result, table, file, reference, versions)
    }
  }

  column = table.columns[reference.column]
  from = Place { fingerprint, column: reference.column }
  to = Place { fingerprint: file.fingerprint, column: reference.target_column }
  if not @targets.has(to) {
    target = file.read_column(to.column)
    @comparisons.increment(to)
    if @comparisons[to] <= plain_comparisons { return find_by_merging(column, target) }
    @add_target(to, target)
  }

  if not @referring.has(from) { @add_referring(from, column) }
  @referring[from].rows_outside(@targets[to])
}

// The rows whose value in `column` isn't in `target`, in order.
fn find_by_merging(column: Column, target: Column) -> List<Int> {
  claim result == unmatched_rows(column, target)

  strays = references.find_stray_values(column.values, target.values, limit: column.values.size)
    else panic("there can't be more strays than values")

  var is_stray = List.filled(column.code_count(), false), rows = List<Int>()
  for done, at in strays {
    invariant every code, is_marked in is_stray {
      is_marked == any each in strays[..done] { each + 1 == code }
    }

    is_stray[at + 1] = true
  }

  prove every code, is_marked in is_stray {
    is_marked == references.is_stray_code(column, target.values, code)
  } by {
    if code > 0 {
      prove range_list(0, column.values.size)[code - 1] == code - 1
    }
  }

  for row, code in column.codes {
    invariant rows == range_list(0, row)
      .filter(each => references.is_stray_code(column, target.values, column.codes[each]))

    if is_stray[code] { rows.push(row) }
  }

  rows
}

fn Finder.add_target(edit self, place: Place, column: Column) {
  claim every versions: Versions {
    if (old self).is_right(versions) and place.column_in(versions) == column { @is_right(versions) }
  }

  @targets[place] = BitSet.of(@number(column))
}

fn Finder.add_referring(edit self, place: Place, column: Column) {
  claim every versions: Versions {
    if (old self).is_right(versions) and place.column_in(versions) == column { @is_right(versions) }
  }

  @referring.retain((other, _) => other.fingerprint == place.fingerprint)
  @referring[place] = NumberedColumn(column, @number(column))
}

spec fn are_numbers_of(numbers: [Size], column: Column, values: [Text]) -> Bool {
  numbers.size == column.values.size
    and every at, number in numbers { values.get(number) == column.values[at] }
}

fn Finder.number(edit self, column: Column) -> List<Size> {
  claim are_numbers_of(result, column, @values.keys())
  claim every versions: Versions {
    if (old self).is_right(versions) { @is_right(versions) }
  }

  var numbers = List<Size>()
  for value in column.values {
    if @values.position(value) is some(known) {
      numbers.push(known)
    } else {
      numbers.push(@values.size)
      @values.add(value)
    }
  }

  proof more_values_change_nothing(old @values.keys(), @values.keys())
  numbers
}

spec fn is_set_of(set: BitSet, column: Column, values: [Text]) -> Bool {
  opaque
  (every value in column.values { values.has(value) }) and every number: Size {
    set.has(number) == (values.get(number) is some(value) and column.values.has(value))
  }
}

spec fn NumberedColumn.has_row(self, number: Size, row: Size) -> Bool {
  @rows.get(number) is some(rows) and rows.has(row)
}

spec fn NumberedColumn.is_of(self, column: Column, values: [Text]) -> Bool {
  opaque
  is_set_of(@numbers, column, values) and every number: Size {
    every row: Size {
      @has_row(number, row) == (column.text_at(row) is some(value) and values.get(number) == value)
    }
  }
}

proof fn more_values_change_nothing(values: [Text], more: [Text]) {
  require values.is_prefix_of(more), more.all_distinct(value => value)
  claim every column: Column {
    every set: BitSet {
      if is_set_of(set, column, values) { is_set_of(set, column, more) }
    }
  }

  claim every column: Column {
    every numbered: NumberedColumn {
      if numbered.is_of(column, values) { numbered.is_of(column, more) }
    }
  }
}

fn NumberedColumn.new(column: Column, numbers: [Size]) -> NumberedColumn {
  claim every values: Set<Text> {
    if are_numbers_of(numbers, column, values.keys()) { result.is_of(column, values.keys()) }
  }

  var numbered = NumberedColumn { numbers: BitSet.of(numbers), rows: Map() }
  for row, code in column.codes {
    invariant every number: Size {
      every each: Size {
        numbered.has_row(number, each)
          == (each < row and numbers.get(column.code_at(each) - 1) == number)
      }
    }

    if code != tables.missing { numbered.rows.get_or_insert(numbers[code - 1], []).push(row) }
  }

  numbered
}

fn NumberedColumn.rows_outside(self, target: BitSet) -> List<Int> {
  claim every values: Set<Text> {
    every from: Column {
      every to: Column {
        if @is_of(from, values.keys()) and is_set_of(target, to, values.keys()) {
          result == unmatched_rows(from, to)
        }
      }
    }
  } by {
    outside_rows_are_unmatched(result, self, target, from, to, values.keys())
  }

  var outside = copy @numbers, found = BitSet.new()
  outside.remove_all(target)
  strays = outside.list()
  for at, stray in strays {
    invariant every row: Size {
      found.has(row) == any done in strays[..at] { @has_row(done, row) }
    }

    rows = @rows[stray]
    spec earlier = found
    for added, row in rows {
      invariant every each: Size {
        found.has(each) == (earlier.has(each) or rows[..added].has(each))
      }

      found.add(row)
    }
  }

  found.list().map(row => Int(row))
}

spec fn NumberedColumn.are_outside(self, rows: [Int], target: BitSet) -> Bool {
  rows.strictly_sorted((a, b) => a < b)
    and (every row in rows { Size.of(row) is not none })
    and every row: Size {
      rows.has(row) == any number: Size {
        @numbers.has(number) and not target.has(number) and @has_row(number, row)
      }
    }
}

proof fn outside_rows_are_unmatched(
  rows: [Int],
  numbered: NumberedColumn,
  target: BitSet,
  from: Column,
  to: Column,
  values: [Text],
) {
  require numbered.is_of(from, values),
    is_set_of(target, to, values),
    numbered.are_outside(rows, target)
  claim rows == unmatched_rows(from, to)

  tables.values_are_the_cells(to)
  all_rows = range_list(0, from.codes.size)
  prove every row: Size {
    rows.has(row) == (from.text_at(row) is some(value) and not to.values.has(value))
  }

  prove every row in rows { all_rows.get(row) == row }
  unmatched = all_rows.filter(row => from.text_at(row) is some(value) and not to.has_cell(value))
  same_members_sorted(rows, unmatched, (a, b) => a < b)
}
