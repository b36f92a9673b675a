// Tells a likely reference from a column that may fit another by chance. Ids are mostly counted up
// from 1, so any small number, such as a quantity or another table's id, fits nearly all of them.
import ./tables { Column }

const separators = ascii_set("_- ./")

pub data TargetFacts { table_name: Text, column_name: Text, value_count: Size }

// Only the rows that have a match are evidence, so the `offending_rows` are left out.
pub fn is_likely(column: Column, offending_rows: [Int], target: TargetFacts) -> Bool {
  if is_named_after(column.name, target.table_name, target.column_name) { return true }

  stray_codes = Set.of(offending_rows.map(row => Int(column.codes[row])))
  for at, value in column.values {
    if value.to_int() is none and not stray_codes.has(at + 1) { return true }
  }

  row_count = column.codes.size - column.missing_count() - offending_rows.size
  uses_much_of(target, row_count, value_count: column.values.size - stray_codes.size)
}

// A column without repeats is passed over, since it's probably a counter of its own.
fn uses_much_of(target: TargetFacts, row_count: Int, value_count: Int) -> Bool {
  has_repeats = value_count < row_count * 9 / 10
  has_repeats and 2 * value_count >= target.value_count
}

fn is_named_after(column_name: Str, table_name: Str, target_name: Str) -> Bool {
  (column, table, target) = (letters(column_name), letters(table_name), letters(target_name))
  if column == target { return column != "id" }

  var stems: List<Text> = [table, table.trim_suffix("s"), table.trim_suffix("es")]
  if table.strip_suffix("ies") is some(stem) { stems.push("{stem}y") }
  stems.retain(stem => not stem.is_empty())
  ids = stems.map(stem => "{stem}id") + stems.map(stem => stem + target)

  // The last word may be several that were run together, as in billingcustomerid.
  endings = word_starts(column_name).map(at => letters(column_name[at..]))
  endings.any(ending => stems.has(ending) or ids.has(ending))
    or endings.last() is some(word) and ids.any(id => word.ends_with(id))
}

// A word starts after a digit or a mark, or with its capital, as each does in FKCustomerID.
fn word_starts(name: [u8]) -> List<Int> {
  List.filled_by(name.size, at => at).filter(at => {
    before = name.get(at - 1) else return true
    is_after_mark = before < 0x80 and not before.is_letter()
    is_in_acronym = before is 'A'..='Z' and name.get(at + 1) is not some('a'..='z')
    is_after_mark or name[at] is 'A'..='Z' and not is_in_acronym
  })
}

// Makes customer_id, customer.id, CustomerID and "Customer id" the same.
fn letters(name: Str) -> Text { name.lower_ascii().split_in(separators).list().join("") }
