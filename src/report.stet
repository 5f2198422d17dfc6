// Lays a statement out for the analyst.
import csv
import unicode { Align }
import ./statements { Charge, Statement }

const headings: List<Text> = [
  "team", "list_cost", "on_demand", "own", "borrowed", "wasted", "cost", "borrowed_savings",
]

fn cells(team: Str, charge: Charge) -> List<Text> {
  [
    team,
    "{charge.list_cost}",
    "{charge.on_demand}",
    "{charge.own}",
    "{charge.borrowed}",
    "{charge.wasted}",
    "{charge.cost}",
    "{charge.borrowed_savings}",
  ]
}

// Returns aligned columns, with a row for each team and then the whole bill.
pub fn as_table(statement: Statement) -> Text {
  var rows: List<List<Text>> = [headings]
  for row in statement.teams { rows.push(cells(row.team, row.charge)) }
  rows.push(cells("(all teams)", statement.total()))

  alignments = List.filled_by(headings.size, at => if at == 0 { Align.left } else { Align.right })
  unicode.format_table(rows, alignments)
}

// Returns a row for each team. There's no row of totals, so that a column can be summed.
pub fn as_csv(statement: Statement) -> Text {
  var writer = csv.Writer.for_people(',', [:words], line_ending: :lf)
  writer.write_row(headings)
  for row in statement.teams { writer.write_row(cells(row.team, row.charge)) }
  writer.take_text()
}
