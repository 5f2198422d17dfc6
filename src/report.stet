// Lays a statement out for the analyst.
import csv
import unicode { Align }
import ./cents { Usd }
import ./statements { PremiumCharge, PremiumStatement }

// The columns that follow a team's name. Their names are their headings.
pub type Column =
  | list_cost
  | on_demand
  | own
  | borrowed
  | wasted
  | cost
  | borrowed_savings
  | premium_earned

// Returns the columns to print, for a run that was given a premium or wasn't.
pub fn columns(has_premium: Bool) -> List<Column> {
  Column.all.filter(column => has_premium or column is not :premium_earned)
}

fn Column.figure(self, row: PremiumCharge) -> Usd {
  match self {
    :list_cost => row.charge.list_cost
    :on_demand => row.charge.on_demand
    :own => row.charge.own
    :borrowed => row.charge.borrowed
    :wasted => row.charge.wasted
    :cost => row.charge.cost
    :borrowed_savings => row.charge.borrowed_savings
    :premium_earned => row.premium_earned
  }
}

fn headings(columns: [Column]) -> List<Text> { cells("team", columns, column => column.name) }

fn figures(name: Str, row: PremiumCharge, columns: [Column]) -> List<Text> {
  cells(name, columns, column => "{column.figure(row)}")
}

// Returns `first`, and then a cell for each column.
fn cells(first: Str, columns: [Column], cell: fn(Column) -> Text) -> List<Text> {
  List.filled_by(1 + columns.size, at => if at == 0 { "{first}" } else { cell(columns[at - 1]) })
}

// Returns aligned columns, with a row for each team and then the whole bill.
pub fn as_table(statement: PremiumStatement, columns: [Column]) -> Text {
  totals = PremiumCharge {
    team: "(all teams)",
    charge: statement.total(),
    premium_earned: statement.total_premium_earned(),
  }

  var rows: List<List<Text>> = [headings(columns)]
  for row in statement.teams { rows.push(figures(row.team, row, columns)) }
  rows.push(figures(totals.team, totals, columns))
  unicode.format_table(rows, [Align.left] + List.filled(columns.size, Align.right))
}

// Returns a row for each team. There's no row of totals, so that a column can be summed.
pub fn as_csv(statement: PremiumStatement, columns: [Column]) -> Text {
  var text = csv_line(headings(columns))
  for row in statement.teams { text.add(csv_row(row, columns)) }
  text
}

// A figure below zero is written bare, as in -0.60. The writer has no way to do that, since it
// takes a minus sign for the start of a formula and adds quotes. So it gets only that row's name.
fn csv_row(row: PremiumCharge, columns: [Column]) -> Text {
  if row.charge.cost >= 0 { return csv_line(figures(row.team, row, columns)) }
  figures(csv_cell(row.team), row, columns).join(",") + "\n"
}

// Returns a name with whatever quotes and marks keep a spreadsheet from running or changing it.
fn csv_cell(name: Text) -> Text { csv_line([name]).trim_suffix("\n") }

fn csv_line(line: [Text]) -> Text {
  var writer = csv.Writer.for_people(',', [:words], line_ending: :lf)
  writer.write_row(line)
  writer.take_text()
}
