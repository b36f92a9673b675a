// A table on disk: a header in an envelope, and then a block for each column. The header has each
// block's checksum, so the header's own checksum stands for the whole table.
import bytes { Bytes }
import io
import sha256
import ./envelope { Digest }
import ./tables { Column, Table }

const label = "KSTABLE1"

// What can be known of a column without reading it. `value_count` counts its different values.
pub data ColumnSummary { name: Text, value_count: Size, missing_count: Size }

data Block { column: ColumnSummary, size: Size, digest: Digest }
data Header { row_count: Size, blocks: List<Block> }

Header is Bytes { is_saved = true }

pub data Damaged { path: Text }

// Two tables have the same `fingerprint` only if they have the same columns and rows.
pub type TableFile {
  file: io.File,
  header: Header,
  header_size: Size,
  pub readonly fingerprint: Digest,
}

// For claims, the table that each fingerprint stands for.
pub type Versions = Map<Digest, Table>

// Every header and column that has been read is part of the table that its fingerprint stands for.
// That takes SHA-256 to have no collisions, which can't be proved, so claims have it as a
// condition.
pub spec fn reads_agree(versions: Versions) -> Bool {
  (every open(_) returned file { file.is_in(versions) })
    and every TableFile.read_column(file, index) returned column {
      versions.get(file.fingerprint) is some(table) and table.columns.get(index) == column
    }
}

pub spec fn TableFile.is_in(self, versions: Versions) -> Bool {
  versions.get(@fingerprint) is some(table) and @header.describes(table)
}

spec fn Header.describes(self, table: Table) -> Bool {
  @row_count == table.row_count
    and @blocks.size == table.columns.size
    and every at, block in @blocks { block.column.describes(table.columns[at]) }
}

pub spec fn ColumnSummary.describes(self, column: Column) -> Bool {
  @name == column.name
    and @value_count == column.values.size
    and @missing_count == column.codes.size - column.present_count()
}

fn summarize(column: Column) -> ColumnSummary {
  ColumnSummary {
    name: column.name,
    value_count: column.values.size,
    missing_count: column.missing_count(),
  }
}

// Each different value takes a row, and so does each missing one.
fn Header.has_enough_rows(self) -> Bool {
  @blocks.all(block => block.column.value_count + block.column.missing_count <= @row_count)
}

pub fn save(path: Path, table: Table) {
  (header, blocks) = encode(table)
  io.save_with(path, add => {
    add(envelope.wrap(label, bytes.encode(header)))
    for block in blocks { add(block) }
  })
}

fn encode(table: Table) -> (Header, List<List<u8>>) {
  claim result.0.describes(table)

  var header = Header { row_count: table.row_count, blocks: [] }, encoded = List<List<u8>>()
  for column in table.columns {
    block = bytes.encode(column)
    summary = summarize(column)
    header.blocks.push(Block { column: summary, size: block.size, digest: sha256.sha256(block) })
    encoded.push(block)
  }

  (header, encoded)
}

// Reads just the header.
pub fn open(path: Path) -> TableFile {
  // The fingerprint is the checksum of the bytes that the header was read from.
  claim if succeeds {
    any envelope.unwrap returned some(found) {
      result.fingerprint == sha256.sha256(found)
        and bytes.try_decode<Header>(found) == result.header
    }
  }

  claim if succeeds {
    every block in result.header.blocks {
      block.column.value_count + block.column.missing_count <= result.header.row_count
    }
  }

  file = io.open(path)
  damaged = Damaged { path: file.name }
  prefix = file.read_exact(0, envelope.prefix_size) else fail damaged
  header_size = envelope.stated_size(prefix) else fail damaged
  if not prefix.starts_with(label) or header_size > file.size() { fail damaged }

  wrapped = file.read_exact(0, header_size) else fail damaged
  contents = envelope.unwrap(label, wrapped) else fail damaged
  header = bytes.try_decode<Header>(contents) else fail damaged
  if header.blocks.sum(block => i128(block.size)) != file.size() - header_size { fail damaged }
  if not header.has_enough_rows() { fail damaged }
  TableFile { file, header, header_size, fingerprint: sha256.sha256(contents) }
}

// Anything may be at the path, such as a pipe, a link, or a file that the user may not read.
pub fn has_sound_header(path: Path) -> Bool {
  {
    if io.stat_no_follow(path)?.kind is not some(:file) { return false }
    _ = open(path)
    true
  } catch e {
    if e is io.Error(failure) and failure.reason != :denied { fail failure }
    false
  }
}

pub fn TableFile.row_count(self) -> Size { @header.row_count }

pub fn TableFile.summary(self, column: Int) -> ColumnSummary { @header.blocks[column].column }

pub fn TableFile.summaries(self) -> List<ColumnSummary> {
  @header.blocks.map(block => block.column)
}

pub fn TableFile.position(self, name: Str) -> Int {
  claim every versions: Versions {
    if @is_in(versions) { result == versions[@fingerprint].index_of(name) }
  }

  @header.blocks.find_where(block => block.column.name == name)
    else panic("the table has no such column")
}

pub fn TableFile.read_column(self, index: Int) -> Column {
  // A column only comes from bytes that have the checksum which the fingerprint covers.
  claim if succeeds {
    any io.File.read_exact returned some(found) {
      @header.blocks.get(index) is some(stated)
        and sha256.sha256(found) == stated.digest
        and bytes.try_decode<Column>(found) == result
    }
  }

  // What the header says of it is true, whoever wrote the file.
  claim if succeeds {
    @header.blocks.get(index) is some(stated)
      and stated.column.describes(result)
      and result.codes.size == @header.row_count
  }

  block = @header.blocks[index]
  start = @header_size + @header.blocks[..index].sum(earlier => earlier.size)
  encoded = @file.read_exact(start, block.size) else fail @damaged()
  if sha256.sha256(encoded) != block.digest { fail @damaged() }
  column = bytes.try_decode<Column>(encoded) else fail @damaged()
  if column.codes.size != @row_count() or summarize(column) != block.column { fail @damaged() }
  column
}

pub fn TableFile.read_table(self) -> Table {
  claim every versions: Versions {
    if succeeds and @is_in(versions) and reads_agree(versions) {
      versions.get(@fingerprint) == result
    }
  }

  row_count = @row_count()
  var columns = List<Column>()
  for index in 0..@header.blocks.size {
    invariant columns.size == index and every versions: Versions {
      if @is_in(versions) and reads_agree(versions) {
        columns.is_prefix_of(versions[@fingerprint].columns)
      }
    }

    columns.push(@read_column(index))
  }

  if row_count > tables.max_rows { fail @damaged() }
  Table { row_count, columns }
}

fn TableFile.damaged(self) -> Damaged { Damaged { path: @file.name } }
