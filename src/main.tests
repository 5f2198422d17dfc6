// Tests of the command's options, files and report, and of plain bills. Cards, premiums and
// warnings each have a file of their own, which harness.tests names.
import server/scenarios { CommandResult, run_command, write_file }
import ./harness {
  Input, bill, card_commitments_csv, charges, commitments_csv, expect_bill, hour, prices_csv,
  rates_csv, refused, term, usage_csv, usage_header, with_card_example, with_example, with_input,
}

// The first hour: web uses 6/8 of its reservation and lends ads the rest, while data uses half of
// its spend and lends ads the rest. The second: web wastes 6/8, and data pays list price for half.
test "the example" with scenarios {
  expected = """
    team         list_cost  on_demand   own  borrowed  wasted   cost  borrowed_savings
    ads               4.00       0.00  0.00      2.70    0.00   2.70              1.30
    data             10.00       4.00  4.50      0.00    0.00   8.50              0.00
    web               8.00       0.00  4.80      0.00    3.60   8.40              0.00
    (all teams)      22.00       4.00  9.30      2.70    3.60  19.60              1.30

    """
  with_example(() => { expect bill() == CommandResult { stdout: expected } })
}

test "a borrower pays a cheap commitment's fee, and only list price for a dear one" with scenarios {
  input = Input {
    commitments: [
      "dear,web,reservation,{term},2.5,west,m5,xlarge,1,,",
      "cheap,ml,reservation,{term},1.2,west,m5,large,2,,",
    ],
    usage: ["{hour(0)},ads,west,m5,large,4"],
  }

  expect_bill(input, charges([
    "ads,4.00,0.00,0.00,3.20,0.00,3.20,0.80", "ml,0.00,0.00,0.00,0.00,0.00,0.00,0.00",
    "web,0.00,0.00,0.00,0.00,0.50,0.50,0.00",
  ]))
}

test "a flat commitment leaves room for another team's spare reservation" with scenarios {
  input = Input {
    commitments: [
      "ads-m5,ads,reservation,{term},30,west,m5,large,60,,",
      "web-flat,web,spend,{term},70,,,,,50,",
    ],
    usage: ["{hour(0)},web,west,m5,large,100", "{hour(0)},web,west,c5,large,100"],
  }

  expect_bill(input, charges([
    "ads,0.00,0.00,0.00,0.00,0.00,0.00,0.00", "web,200.00,0.00,70.00,30.00,0.00,100.00,30.00",
  ]))
}

test "capitals are listed first, and the odd cent may go to the last name" with scenarios {
  input = Input {
    commitments: ["fin-m5,fin,reservation,{term},1,west,m5,large,3,,"],
    usage: ["web", "ads", "Data"].map(team => "{hour(0)},{team},west,m5,large,1"),
  }

  expected = """
    team         list_cost  on_demand   own  borrowed  wasted  cost  borrowed_savings
    Data              1.00       0.00  0.00      0.33    0.00  0.33              0.67
    ads               1.00       0.00  0.00      0.33    0.00  0.33              0.67
    fin               0.00       0.00  0.00      0.00    0.00  0.00              0.00
    web               1.00       0.00  0.00      0.34    0.00  0.34              0.67
    (all teams)       3.00       0.00  0.00      1.00    0.00  1.00              2.01

    """
  with_input(input, () => { expect bill(to: 1) == CommandResult { stdout: expected } })
}

test "CSV output, in which a team's name can't run as a formula" with scenarios {
  expected = """
    team,list_cost,on_demand,own,borrowed,wasted,cost,borrowed_savings
    "'=1+1","1.00","0.00","0.00","0.60","0.00","0.60","0.40"
    data,0.00,0.00,0.00,0.00,6.00,6.00,0.00
    web,0.00,0.00,0.00,0.00,9.00,9.00,0.00

    """
  with_example(() => {
    write_file("usage.csv", "{usage_header}\n2026-12-01T00:00:00Z,=1+1,west,m5,large,1\n")
    expect bill("--csv") == CommandResult {
      stdout: expected,
      stderr: "discounts: hours with no usage rows: 1, the first 2026-12-01T01:00:00Z\n",
    }
  })
}

test "columns may be reordered, padded or extra, in a spreadsheet's own encoding" with scenarios {
  with_example(() => {
    expected = bill()
    write_file("prices.csv", concat([
      "\u{feff}hourly_price, note, size, family, region, units\r\n",
      "1, , large, m5, west, 4\r\n2,\"a,\r\nb\",xlarge,m5,west,8\r\n\r\n.8,,large,c5,east,4",
    ]))
    expect bill() == CommandResult {
      ..expected,
      stderr: "discounts: prices.csv:3: rows that span lines, starting with this one: 1\n",
    }
  })
}

// Returns the example's usage with two more columns, which have these names.
fn usage_with_columns(names: Str) -> Text {
  rows = usage_csv.utf8_lossy().lines()[1..].map(row => "{row},7,7\n")
  "{usage_header},{names}\n{rows.join("")}"
}

test "columns that are ignored may share a name" with scenarios {
  with_example(() => {
    expected = bill()
    write_file("usage.csv", usage_with_columns("tag,tag"))
    expect bill() == expected
  })
}

test "a column that's read can't be repeated" with scenarios {
  column = each(usage_header.split(',').list())
  with_example(() => {
    write_file("usage.csv", usage_with_columns("{column},tag"))
    expect bill() == refused("usage.csv:1: the header has more than one column called {column}")
  })
}

test "spaces around a quoted cell are dropped too" with scenarios {
  with_example(() => {
    expected = bill()
    write_file("usage.csv", usage_csv.replace(",web,", `, "web" ,`))
    expect bill() == expected
  })
}

table BadUsage | row: Str                                    | message: Str {
  unpriced     | "2026-12-01T00:00:00Z,web,east,m5,large,1"  | "there's no price for m5 large in east"
  negative     | "2026-12-01T00:00:00Z,web,west,m5,large,-1" | "quantity: can't be negative"
  too_fine     | "2026-12-01T00:00:00Z,web,west,m5,large,0.0000000001" | "quantity: must be a number with at most 9 decimal places"
  no_team      | "2026-12-01T00:00:00Z, ,west,m5,large,1"    | "team: can't be blank"
  half_hour    | "2026-12-01T00:30:00Z,web,west,m5,large,1"  | "hour: must be the start of an hour in UTC, such as 2026-12-01T09:00:00Z"
  short        | "2026-12-01T00:00:00Z,web"                  | "a row has a different number of cells than the header"
  cut_off      | "2026-12-01T00:00:00Z,\"web"                | "a quote isn't closed"
}

test "a bad row is named, and nothing is billed" with scenarios {
  bad = each(BadUsage.all)
  with_example(() => {
    write_file("usage.csv", "{usage_header}\n\n{bad.row}\n")
    expect bill() == refused("usage.csv:3: {bad.message}")
  })
}

test "a file needs a header, but no rows" with scenarios {
  with_example(() => {
    write_file("usage.csv", each("", "2026-12-01T00:00:00Z,web,west,m5,large,1\n"))
    expect bill() == refused("usage.csv:1: the header has no column called hour")
    write_file("usage.csv", "{usage_header}\n")
    expect bill().stdout.lines().last()
      == "(all teams)       0.00       0.00  0.00      0.00   15.60  15.60              0.00"
  })
}

test "a missing column is reported at the first row, if there is one" with scenarios {
  with_input(Input {}, () => {
    write_file("usage.csv", "hour,team,region,family,size\n{hour(0)},web,west,m5,large\n")
    expect bill(to: 1) == refused("usage.csv:2: quantity: there's no column with this name")
  })
}

test "a commitment or a price that's given twice is refused" with scenarios {
  with_example(() => {
    write_file("commitments.csv", concat([
      commitments_csv,
      commitments_csv.utf8_lossy().lines()[1],
    ]))
    expect bill() == refused("commitments.csv:4: there's already a commitment called web-m5")
    write_file("prices.csv", concat([prices_csv, "west,m5,large,4,0.90"]))
    expect bill() == refused("prices.csv:5: m5 large in west already has a price")
  })
}

test "a wrong command line exits with 2" with scenarios {
  with_example(() => {
    backward = bill(to: 0)
    expect backward.exit_code == 2 and backward.stderr.contains("--to must be after --from")

    period = "--from 2026-12-01T00:00:00Z --to 2026-12-02T00:00:00Z"
    expect run_command("--prices x --commitments x --usage x {period}")
      == refused("\"x\": no such file or folder", exit_code: 2)
  })
}

test "usage in two files is refused, and not billed by halves" with scenarios {
  lines = usage_csv.utf8_lossy().lines()
  with_example(() => {
    write_file("usage.csv", "{usage_header}\n{lines[1..4].join("\n")}\n")
    write_file("second", "{usage_header}\n{lines[4..].join("\n")}\n")
    expect bill("--usage second") == refused("--usage was given twice (see --help)", exit_code: 2)
  })
}

test "no option takes a value twice, even the same one" with scenarios {
  (name, value) = each(
    ("--prices", "prices.csv"),
    ("--commitments", "commitments.csv"),
    ("--usage", "usage.csv"),
    ("--rates", "rates.csv"),
    ("--from", "2026-12-01T00:00:00Z"),
    ("--to", "2026-12-01T02:00:00Z"),
    ("--premium", "10"),
  )

  with_card_example(() => {
    expect bill("--rates rates.csv --premium 10 {name}{each(" ", "=")}{value}")
      == refused("{name} was given twice (see --help)", exit_code: 2)
  })
}

test "--csv takes no value, so it may be repeated" with scenarios {
  with_example(() => { expect bill("--csv --csv") == bill("--csv") })
}

test "a damaged file is billed or refused" (file: u8, position: u16, new_byte: u8?) with scenarios {
  (name, original) = [
    ("prices.csv", prices_csv),
    ("commitments.csv", commitments_csv),
    ("usage.csv", usage_csv),
  ][file % 3]
  var damaged = copy original
  at = Int(position) % damaged.size
  if new_byte is some(byte) { damaged[at] = byte } else { damaged.truncate(at) }
  with_example(() => {
    write_file(name, damaged)
    result = bill()
    expect result.exit_code == if result.stdout.is_empty() { 1 } else { 0 }
  })
}

table BadCommitment | kind: Str     | end: Str | rest: Str          | message: Str {
  no_discount       | "spend"       | "2027"   | ",,,,,"            | "a spend commitment needs either a discount_percent or a rate_card, and no region, family, size or count"
  no_count          | "reservation" | "2027"   | "west,m5,large,,," | "a reservation needs a region, family, size and count, and no discount_percent or rate_card"
  no_hours          | "spend"       | "2026"   | ",,,,25,"          | "end must be after start"
}

test "a bad commitment is named, with the reason" with scenarios {
  bad = each(BadCommitment.all)
  row = "bad,web,{bad.kind},2026-01-01T00:00:00Z,{bad.end}-01-01T00:00:00Z,3,{bad.rest}"
  with_card_example(() => {
    write_file("commitments.csv", concat([card_commitments_csv, row]))
    expect bill("--rates rates.csv") == refused("commitments.csv:3: {bad.message}")
  })
}

// True if the message is one line, with a file, a line number and a reason in plain words. A
// failure with no wording of its own would show as its name and fields, as in `no_card(x)`.
fn says_why(message: Str) -> Bool {
  ["discounts", _, line, ..] = message.split(':').list() else return false
  reason = message.cut_text(":{line}: ").1 else return false
  (prose, _) = reason.cut('(')
  line.to_int() is not none
    and message.count("\n") == 1
    and prose.words().count() >= 3
    and not prose.contains("\{")
}

// These are malformed, out of range, too large, of the wrong kind, or another row's key.
const odd_cells: List<Text> = [
  "", "x", "\"", "1,2", "-1", "0", "1.5", "100", "9000000000", "large", "flat", "reservation",
  "spend", "three-year", "2026-01-01T00:00:00Z",
]

test "whatever is in a cell, a refusal says in words what's wrong" with scenarios {
  year = "2026-01-01T00:00:00Z,2027-01-01T00:00:00Z"
  commitments = concat([
    card_commitments_csv,
    "flat,ads,spend,{year},3,,,,,25,\nm5,web,reservation,{year},1,west,m5,large,2,,\n",
  ])

  rates = concat([rates_csv, "other,west,m5,30\n"])
  (name, text) = each(
    ("prices.csv", prices_csv.utf8_lossy()),
    ("rates.csv", rates.utf8_lossy()),
    ("commitments.csv", commitments.utf8_lossy()),
    ("usage.csv", usage_csv.utf8_lossy()),
  )

  rows = text.lines().map(line => line.split(',').list())
  (row, column) = (each(0..rows.size), each(0..rows[0].size))
  with_card_example(() => {
    for cell in odd_cells {
      var changed = copy rows
      changed[row][column] = cell
      write_file(name, changed.map(cells => cells.join(",")).join("\n"))
      result = bill("--rates rates.csv")
      if result.exit_code != 0 { expect result.exit_code == 1 and says_why(result.stderr) }
    }
  })
}
