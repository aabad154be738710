// Writes rows as a file that's safe to open in a spreadsheet.
import csv

pub fn as_csv(rows: [List<Text>], columns: List<csv.ColumnFormat> = []) -> Text {
  proved require every row in rows { 2 <= row.size <= 7 }
  claim reads_as(result, rows)

  var out = csv.Writer.for_people(',', columns)
  for at, row in rows {
    // What has been written so far reads back as the rows so far.
    invariant csv.is_written_table(out.pending_text(), rows[..at], ',', true)

    spec before = out.pending_text()
    out.write_row(row)
    proof csv.written_table_grows(out.pending_text(), before, rows, at, out)
  }

  text = out.take_text()
  proof written_rows_read_back(text, rows)
  text
}

// A CSV reader finds just these cells, once it drops any ' that stops one running as a formula.
pub spec fn reads_as(text: Str, rows: [List<Text>]) -> Bool {
  csv.rows(text, ',') returns found and found.size == rows.size and every at, row in rows {
    found[at].size == row.size
      and every column, cell in row { csv.unescape_formula(found[at][column]) == cell }
  }
}

proof fn written_rows_read_back(text: Str, rows: [List<Text>]) {
  require every row in rows { 2 <= row.size <= 7 }
  require csv.is_written_table(text, rows, ',', true)
  claim reads_as(text, rows)

  csv.written_table_reads_back(text, rows, ',', true)
  if csv.rows(text, ',') returns found {
    prove every at, row in rows {
      every column, cell in row { csv.unescape_formula(found[at][column]) == cell }
    } by {
      csv.unescaping_gives_cell(found[at][column], cell)
    }
  }
}
