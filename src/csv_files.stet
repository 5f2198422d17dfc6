// Reads a CSV file a row at a time, and says where a bad row is.
import csv
import io
import ./warnings { Warning }

pub data BadLine { file: Text, line: Int, message: Text }

pub BadLine is Shown {
  fn text(self) -> Text { "{@file}:{@line}: {@message}" }
}

// Calls `handle` with each row. If that fails, the failure is reported at the row's line. The file
// may lack the columns in `optional`. Rows that span lines get a warning, since two stray quotes
// make one cell of all the rows between them.
pub fn for_each_row<Row: csv.Csv + Owned, E: Shown>(
  path: Path,
  edit warnings: List<Warning>,
  handle: fn(Row) fails E,
  optional: [Str] = [],
) {
  var reader = csv.named_line_reader_with(csv.Options {
    leniency: csv.Leniency { trim_around_quotes: true },
    // Columns that are ignored may share a name. The others are checked below.
    header_rules: csv.HeaderRules { duplicate_names: :first },
  })

  var line_number = 0, spanning_rows = 0, first_spanning_line = 0
  io.reader(path).each_line(line => {
    line_number += 1
    starts_row = not reader.is_mid_row()
    match reader.add_line(line) {
      :need_input => {}
      :invalid(kind) => fail bad_line(path, reader.error_line(), "{kind.message()}")
      :row => {
        options = csv.RecordOptions { allow_missing: optional, trim_cells: true }
        row = reader.decode<Row>(options) catch e {
          hint = if e.hint.is_empty() { "" } else { " ({e.hint})" }
          fail bad_line(path, reader.line, "{e.column}: {e.message}{hint}")
        }

        handle(row) catch e { fail bad_line(path, reader.line, "{e}") }
      }
    }

    if starts_row and reader.is_mid_row() {
      if spanning_rows == 0 { first_spanning_line = line_number }
      spanning_rows += 1
    }
  })

  if reader.end() is :invalid(kind) { fail bad_line(path, reader.error_line(), "{kind.message()}") }

  // Otherwise an empty file, or one row with no header, would pass for a file with no rows, and one
  // of two quantities would be billed.
  for column in csv.column_names<Row>() {
    count = reader.names.count(name => name.trim() == column)
    if count == 0 and not optional.has(column) {
      fail bad_line(path, 1, "the header has no column called {column}")
    }

    if count > 1 {
      fail bad_line(path, 1, "the header has more than one column called {column}")
    }
  }

  // One file may be given for two options, if it has the columns of both.
  if spanning_rows > 0 {
    _ = warnings.push_unique(:rows_span_lines("{path}", first_spanning_line, spanning_rows))
  }
}

fn bad_line(path: Path, line: Int, message: Str) -> BadLine {
  BadLine { file: "{path}", line, message }
}
