// Reads a CSV file a row at a time, and says where a bad row is.
import csv
import io

pub data BadLine { file: Text, line: Int, message: Text }

pub BadLine is Shown {
  fn text(self) -> Text { "{@file}:{@line}: {@message}" }
}

// The rows of a file that have a line break inside a quoted cell.
pub data SpanningRows { file: Text, first_line: Int, count: Int }

// Calls `handle` with each row. If that fails, the failure is reported at the row's line. The file
// may lack the columns in `optional`. Returns the rows that span lines, if there are any.
pub fn for_each_row<Row: csv.Csv + Owned, E: Shown>(
  path: Path,
  handle: fn(Row) fails E,
  optional: [Str] = [],
) -> SpanningRows? {
  var reader = RowReader.new("{path}")
  io.reader(path).each_line(line => {
    if reader.add_line(line) {
      row = reader.decode<Row>(optional)
      handle(row) catch e { fail reader.bad_row("{e}") }
    }
  })

  reader.end()

  // This comes last so that a bad row is reported first. A row that lacks a column is then refused
  // at its own line, with the decoder's hint about any name that nearly matches.
  reader.check_header(csv.column_names<Row>(), optional)
  reader.spanning
}

// Puts a file's lines together into rows.
type RowReader {
  file: Text,
  lines: csv.LineReader,
  line_number: Int = 0,
  spanning: SpanningRows? = none,
}

fn RowReader.new(file: Text) -> RowReader {
  lines = csv.named_line_reader_with(csv.Options {
    leniency: csv.Leniency { trim_around_quotes: true },
    // Columns that are ignored may share a name. check_header refuses the others.
    header_rules: csv.HeaderRules { duplicate_names: :first },
  })

  RowReader { file, lines }
}

// Returns true if the line completes a row.
fn RowReader.add_line(edit self, line: [u8]) -> Bool {
  @line_number += 1
  starts_row = not @lines.is_mid_row()
  step = @lines.add_line(line)
  if step is :invalid(kind) { fail @malformed(kind) }
  if starts_row and @lines.is_mid_row() { @count_spanning_row() }
  step is :row
}

fn RowReader.count_spanning_row(edit self) {
  if edit @spanning is some(rows) {
    rows.count += 1
  } else {
    @spanning = SpanningRows { file: @file, first_line: @line_number, count: 1 }
  }
}

// Returns the row that was just completed.
fn RowReader.decode<Row: csv.Csv + Owned>(self, optional: [Str]) -> Row {
  @lines.decode<Row>(csv.RecordOptions { allow_missing: optional, trim_cells: true }) catch e {
    hint = if e.hint.is_empty() { "" } else { " ({e.hint})" }
    fail @bad_row("{e.column}: {e.message}{hint}")
  }
}

// Fails if the file ended in the middle of a row.
fn RowReader.end(edit self) {
  if @lines.end() is :invalid(kind) { fail @malformed(kind) }
}

// Without this an empty file, or one row with no header, would pass for a file with no rows, and
// one of two quantities would be billed.
fn RowReader.check_header(self, columns: [Text], optional: [Str]) {
  for column in columns {
    count = @lines.names.count(name => name.trim() == column)
    if count == 0 and not optional.has(column) {
      fail @bad_line(1, "the header has no column called {column}")
    }

    if count > 1 {
      fail @bad_line(1, "the header has more than one column called {column}")
    }
  }
}

fn RowReader.malformed(self, kind: csv.ErrorKind) -> BadLine {
  @bad_line(@lines.error_line(), "{kind.message()}")
}

fn RowReader.bad_row(self, message: Str) -> BadLine { @bad_line(@lines.line, message) }

fn RowReader.bad_line(self, line: Int, message: Str) -> BadLine {
  BadLine { file: @file, line, message }
}
