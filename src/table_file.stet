// A table on disk: a header in an envelope, and then a block for each column. The header has each
// block's checksum, so the header's own checksum stands for the whole table.
import bytes { Bytes }
import io
import sha256
import ./envelope { Digest }
import ./tables { Column, Table }

const label = "KSTABLE1"

// What can be known of a column without reading it. `value_count` counts its different values.
pub data ColumnSummary { name: Text, value_count: Size, missing_count: Size }

data Block { column: ColumnSummary, size: Size, digest: Digest }
data Header { row_count: Size, blocks: List<Block> }

Header is Bytes { is_saved = true }

pub data Damaged { path: Text }

// Two tables have the same `fingerprint` only if they have the same columns and rows.
pub type TableFile {
  file: io.File,
  header: Header,
  header_size: Size,
  pub readonly fingerprint: Digest,
}

pub fn save(path: Path, table: Table) {
  var header = Header { row_count: table.row_count, blocks: [] }, encoded = List<List<u8>>()
  for column in table.columns {
    block = bytes.encode(column)
    summary = ColumnSummary {
      name: column.name,
      value_count: column.values.size,
      missing_count: column.missing_count(),
    }

    header.blocks.push(Block { column: summary, size: block.size, digest: sha256.sha256(block) })
    encoded.push(block)
  }

  io.save_with(path, add => {
    add(envelope.wrap(label, bytes.encode(header)))
    for block in encoded { add(block) }
  })
}

// Reads just the header.
pub fn open(path: Path) -> TableFile {
  file = io.open(path)
  damaged = Damaged { path: file.name }
  prefix = file.read_exact(0, envelope.prefix_size) else fail damaged
  header_size = envelope.stated_size(prefix) else fail damaged
  if header_size > file.size() { fail damaged }

  wrapped = file.read_exact(0, header_size) else fail damaged
  contents = envelope.unwrap(label, wrapped) else fail damaged
  header = bytes.try_decode<Header>(contents) else fail damaged
  if header.blocks.sum(block => i128(block.size)) != file.size() - header_size { fail damaged }
  TableFile { file, header, header_size, fingerprint: sha256.sha256(contents) }
}

pub fn TableFile.row_count(self) -> Size { @header.row_count }

pub fn TableFile.summary(self, column: Int) -> ColumnSummary { @header.blocks[column].column }

pub fn TableFile.summaries(self) -> List<ColumnSummary> {
  @header.blocks.map(block => block.column)
}

pub fn TableFile.read_column(self, index: Int) -> Column {
  block = @header.blocks[index]
  start = @header_size + @header.blocks[..index].sum(earlier => earlier.size)
  encoded = @file.read_exact(start, block.size) else fail @damaged()
  if sha256.sha256(encoded) != block.digest { fail @damaged() }
  bytes.try_decode<Column>(encoded) else fail @damaged()
}

pub fn TableFile.read_table(self) -> Table {
  row_count = @row_count()
  columns = List.filled_by(@header.blocks.size, index => @read_column(index))
  if row_count > tables.max_rows or columns.any(column => column.codes.size != row_count) {
    fail @damaged()
  }

  Table { row_count, columns }
}

fn TableFile.damaged(self) -> Damaged { Damaged { path: @file.name } }
