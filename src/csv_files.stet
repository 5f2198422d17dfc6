// Reads a CSV file a row at a time, and says where a bad row is.
import csv
import io

pub data BadLine { file: Text, line: Int, message: Text }

pub BadLine is Shown {
  fn text(self) -> Text { "{@file}:{@line}: {@message}" }
}

// Calls `handle` with each row. If that fails, the failure is reported at the row's line.
pub fn for_each_row<Row: csv.Csv + Owned, E: Shown>(path: Path, handle: fn(Row) fails E) {
  var reader = csv.named_line_reader(',')
  io.reader(path).each_line(line => {
    match reader.add_line(line) {
      :need_input => {}
      :invalid(kind) => fail bad_line(path, reader.error_line(), "{kind.message()}")
      :row => {
        row = reader.decode<Row>(csv.RecordOptions { trim_cells: true }) catch e {
          hint = if e.hint.is_empty() { "" } else { " ({e.hint})" }
          fail bad_line(path, reader.line, "{e.column}: {e.message}{hint}")
        }

        handle(row) catch e { fail bad_line(path, reader.line, "{e}") }
      }
    }
  })

  if reader.end() is :invalid(kind) { fail bad_line(path, reader.error_line(), "{kind.message()}") }

  // Otherwise an empty file, or one row with no header, would pass for a file with no rows.
  for column in csv.column_names<Row>() {
    if not reader.names.any(name => name.trim() == column) {
      fail bad_line(path, 1, "the header has no column called {column}")
    }
  }
}

fn bad_line(path: Path, line: Int, message: Str) -> BadLine {
  BadLine { file: "{path}", line, message }
}
