// Lays a statement out for the analyst.
import csv
import unicode { Align }
import ./cents { Usd }
import ./statements { Charge, PremiumStatement }

const headings: List<Text> = [
  "team", "list_cost", "on_demand", "own", "borrowed", "wasted", "cost", "borrowed_savings",
  "premium_earned",
]

// The last column is left out unless the analyst gave a premium.
fn column_count(has_premium: Bool) -> Size {
  if has_premium { headings.size } else { headings.size - 1 }
}

fn cells(team: Str, charge: Charge, premium_earned: Usd) -> List<Text> {
  [
    team,
    "{charge.list_cost}",
    "{charge.on_demand}",
    "{charge.own}",
    "{charge.borrowed}",
    "{charge.wasted}",
    "{charge.cost}",
    "{charge.borrowed_savings}",
    "{premium_earned}",
  ]
}

// Returns aligned columns, with a row for each team and then the whole bill.
pub fn as_table(statement: PremiumStatement, has_premium: Bool) -> Text {
  var rows: List<List<Text>> = [headings]
  for row in statement.teams { rows.push(cells(row.team, row.charge, row.premium_earned)) }
  rows.push(cells("(all teams)", statement.total(), statement.total_premium_earned()))

  count = column_count(has_premium)
  for edit row in rows { row.truncate(count) }
  alignments = List.filled_by(count, at => if at == 0 { Align.left } else { Align.right })
  unicode.format_table(rows, alignments)
}

// Returns a row for each team. There's no row of totals, so that a column can be summed.
pub fn as_csv(statement: PremiumStatement, has_premium: Bool) -> Text {
  count = column_count(has_premium)
  var text = csv_line(headings[..count])
  for row in statement.teams {
    line = cells(row.team, row.charge, row.premium_earned)
    if row.charge.cost < 0 {
      // The writer would quote the whole row for a minus sign, though only the name needs its care.
      text.add("{csv_line(line[..1]).trim_suffix("\n")},{line[1..count].join(",")}\n")
    } else {
      text.add(csv_line(line[..count]))
    }
  }

  text
}

fn csv_line(line: [Text]) -> Text {
  var writer = csv.Writer.for_people(',', [:words], line_ending: :lf)
  writer.write_row(line)
  writer.take_text()
}
