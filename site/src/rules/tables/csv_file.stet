// What the downloads have in common.
import csv
import ../design { Support }

pub fn headings(quantity: Str) -> List<Text> {
  Support.all.map(support => "{support.label} {quantity}")
}

// No cell holds anything that a person typed, so none could be taken for a formula.
pub fn as_csv(rows: [List<Text>]) -> Text {
  proved require every row in rows { row.size > 0 }
  spec lines = csv.table_of(result, ',')
  claim lines.size == rows.size
  claim every at, row in rows {
    lines[at].size == row.size and every column, cell in row { lines[at][column] == cell }
  }

  var writer = csv.Writer.for_programs(',')
  for at, row in rows {
    spec before = writer.pending_text()
    writer.write_row(row)
    proof csv.written_table_grows(writer.pending_text(), before, rows, at, writer)
  }

  proof csv.written_table_reads_back(writer.pending_text(), rows, ',', false)
  writer.take_text()
}
