// These tests run the real main on a simulated machine.
import server/scenarios { CommandResult, run_command, write_file }

const prices_csv: [u8] = embed "../example/prices.csv"
const commitments_csv: [u8] = embed "../example/commitments.csv"
const usage_csv: [u8] = embed "../example/usage.csv"
const rates_csv: [u8] = embed "../example/card/rates.csv"
const card_commitments_csv: [u8] = embed "../example/card/commitments.csv"

const files = "--prices prices --commitments commitments --usage usage"
const usage_header = "hour,team,region,family,size,quantity\n"

// Runs a test on a machine that has the example's files.
fn with_example(scene: fn()) {
  scenarios.run(main, autostart: false, () => {
    write_file("prices", prices_csv)
    write_file("commitments", commitments_csv)
    write_file("usage", usage_csv)
    scene()
  })
}

// Bills the first hours of December.
fn bill(hours: Int = 2, options: Str = "") -> CommandResult {
  run_command("{files} --from 2026-12-01T00:00:00Z --to 2026-12-01T0{hours}:00:00Z {options}")
}

fn refused(message: Str, exit_code: u8 = 1) -> CommandResult {
  CommandResult { exit_code, stderr: "discounts: {message}\n" }
}

// The first hour: web uses 6/8 of its reservation and lends ads the rest, while data uses half of
// its spend and lends ads the rest. The second: web wastes 6/8, and data pays list price for half.
test "the example" with scenarios {
  expected = """
    team         list_cost  on_demand   own  borrowed  wasted   cost  borrowed_savings
    ads               4.00       0.00  0.00      2.70    0.00   2.70              1.30
    data             10.00       4.00  4.50      0.00    0.00   8.50              0.00
    web               8.00       0.00  4.80      0.00    3.60   8.40              0.00
    (all teams)      22.00       4.00  9.30      2.70    3.60  19.60              1.30

    """
  with_example(() => { expect bill() == CommandResult { stdout: expected } })
}

test "CSV output, in which a team's name can't run as a formula" with scenarios {
  expected = """
    team,list_cost,on_demand,own,borrowed,wasted,cost,borrowed_savings
    "'=1+1","1.00","0.00","0.00","0.60","0.00","0.60","0.40"
    data,0.00,0.00,0.00,0.00,6.00,6.00,0.00
    web,0.00,0.00,0.00,0.00,9.00,9.00,0.00

    """
  with_example(() => {
    write_file("usage", "{usage_header}2026-12-01T00:00:00Z,=1+1,west,m5,large,1\n")
    expect bill(options: "--csv") == CommandResult {
      stdout: expected,
      stderr: "discounts: hours with no usage rows: 1, the first 2026-12-01T01:00:00Z\n",
    }
  })
}

test "usage outside the period is left out, and counted" with scenarios {
  with_example(() => {
    result = bill(hours: 1)
    expect result.exit_code == 0
    expect result.stderr == "discounts: usage rows outside the period, and not billed: 2\n"
    expect result.stdout.lines().last()
      == "(all teams)      12.00       0.00  5.10      2.70    0.00  7.80              1.30"
  })
}

test "two hours of usage, billed for all of December, get a warning" with scenarios {
  with_example(() => {
    result = run_command("{files} --from 2026-12-01T00:00:00Z --to 2027-01-01T00:00:00Z")
    expect result.exit_code == 0
    expect result.stdout.lines().last()
      == "(all teams)      22.00       4.00  9.30      2.70  5791.20  5807.20              1.30"
    expect result.stderr
      == "discounts: hours with no usage rows: 742, the first 2026-12-01T02:00:00Z\n"
  })
}

test "columns may be reordered, padded or extra, in a spreadsheet's own encoding" with scenarios {
  with_example(() => {
    expected = bill()
    write_file("prices", concat([
      "\u{feff}hourly_price, note, size, family, region, units\r\n",
      "1, , large, m5, west, 4\r\n2,\"a,\r\nb\",xlarge,m5,west,8\r\n\r\n.8,,large,c5,east,4",
    ]))
    expect bill() == CommandResult {
      ..expected,
      stderr: "discounts: prices:3: rows that span lines, starting with this one: 1\n",
    }
  })
}

// Returns the example's usage with two more columns, which have these names.
fn usage_with_columns(names: Str) -> Text {
  rows = usage_csv.utf8_lossy().lines()[1..].map(row => "{row},7,7\n")
  "{usage_header.trim()},{names}\n{rows.join("")}"
}

test "columns that are ignored may share a name" with scenarios {
  with_example(() => {
    expected = bill()
    write_file("usage", usage_with_columns("tag,tag"))
    expect bill() == expected
  })
}

test "a column that's read can't be repeated" with scenarios {
  column = each(usage_header.trim().split(',').list())
  with_example(() => {
    write_file("usage", usage_with_columns("{column},tag"))
    expect bill() == refused("usage:1: the header has more than one column called {column}")
  })
}

test "spaces around a quoted cell are dropped too" with scenarios {
  with_example(() => {
    expected = bill()
    write_file("usage", usage_csv.replace(",web,", `, "web" ,`))
    expect bill() == expected
  })
}

table BadUsage | row: Str                                    | message: Str {
  unpriced     | "2026-12-01T00:00:00Z,web,east,m5,large,1"  | "there's no price for m5 large in east"
  negative     | "2026-12-01T00:00:00Z,web,west,m5,large,-1" | "quantity: can't be negative"
  too_fine     | "2026-12-01T00:00:00Z,web,west,m5,large,0.0000000001" | "quantity: must be a number with at most 9 decimal places"
  no_team      | "2026-12-01T00:00:00Z, ,west,m5,large,1"    | "team: can't be blank"
  half_hour    | "2026-12-01T00:30:00Z,web,west,m5,large,1"  | "hour: must be the start of an hour in UTC, such as 2026-12-01T09:00:00Z"
  short        | "2026-12-01T00:00:00Z,web"                  | "a row has a different number of cells than the header"
  cut_off      | "2026-12-01T00:00:00Z,\"web"                | "a quote isn't closed"
}

test "a bad row is named, and nothing is billed" with scenarios {
  bad = each(BadUsage.all)
  with_example(() => {
    write_file("usage", "{usage_header}\n{bad.row}\n")
    expect bill() == refused("usage:3: {bad.message}")
  })
}

test "a file needs a header, but no rows" with scenarios {
  with_example(() => {
    write_file("usage", each("", "2026-12-01T00:00:00Z,web,west,m5,large,1\n"))
    expect bill() == refused("usage:1: the header has no column called hour")
    write_file("usage", usage_header)
    expect bill().stdout.lines().last()
      == "(all teams)       0.00       0.00  0.00      0.00   15.60  15.60              0.00"
  })
}

test "a commitment or a price that's given twice is refused" with scenarios {
  with_example(() => {
    write_file("commitments", concat([commitments_csv, commitments_csv.utf8_lossy().lines()[1]]))
    expect bill() == refused("commitments:4: there's already a commitment called web-m5")
    write_file("prices", concat([prices_csv, "west,m5,large,4,0.90"]))
    expect bill() == refused("prices:5: m5 large in west already has a price")
  })
}

test "a wrong command line exits with 2" with scenarios {
  with_example(() => {
    backward = bill(hours: 0)
    expect backward.exit_code == 2 and backward.stderr.contains("--to must be after --from")

    period = "--from 2026-12-01T00:00:00Z --to 2026-12-02T00:00:00Z"
    expect run_command("--prices x --commitments x --usage x {period}")
      == refused("\"x\": no such file or folder", exit_code: 2)
  })
}

test "usage in two files is refused, and not billed by halves" with scenarios {
  lines = usage_csv.utf8_lossy().lines()
  with_example(() => {
    write_file("usage", "{usage_header}{lines[1..4].join("\n")}\n")
    write_file("second", "{usage_header}{lines[4..].join("\n")}\n")
    expect bill(options: "--usage second")
      == refused("--usage was given twice (see --help)", exit_code: 2)
  })
}

test "no option takes a value twice, even the same one" with scenarios {
  (name, value) = each(
    ("--prices", "prices"),
    ("--commitments", "commitments"),
    ("--usage", "usage"),
    ("--rates", "rates"),
    ("--from", "2026-12-01T00:00:00Z"),
    ("--to", "2026-12-01T02:00:00Z"),
    ("--premium", "10"),
  )

  with_card_example(() => {
    expect bill(options: "--rates rates --premium 10 {name}{each(" ", "=")}{value}")
      == refused("{name} was given twice (see --help)", exit_code: 2)
  })
}

test "--csv takes no value, so it may be repeated" with scenarios {
  with_example(() => {
    expect bill(options: "--csv --csv") == bill(options: "--csv")
  })
}

test "a damaged file is billed or refused" (file: u8, position: u16, new_byte: u8?) with scenarios {
  (name, original) =
    [("prices", prices_csv), ("commitments", commitments_csv), ("usage", usage_csv)][file % 3]
  var damaged = copy original
  at = Int(position) % damaged.size
  if new_byte is some(byte) { damaged[at] = byte } else { damaged.truncate(at) }
  with_example(() => {
    write_file(name, damaged)
    result = bill()
    expect result.exit_code == if result.stdout.is_empty() { 1 } else { 0 }
  })
}

// Runs a test on a machine that has the files of the example with a card.
fn with_card_example(scene: fn()) {
  with_example(() => {
    write_file("commitments", card_commitments_csv)
    write_file("rates", rates_csv)
    scene()
  })
}

fn bill_with_rates() -> CommandResult { bill(options: "--rates rates") }

// The first hour: web draws 3 of the fee of 5, and ads's m5 takes the rest ahead of data's c5. The
// second: web draws 1, and the other 4 cover 5 of data's c5.
test "the example with a card" with scenarios {
  expected = """
    team         list_cost  on_demand   own  borrowed  wasted   cost  borrowed_savings
    ads               4.00       0.00  0.00      2.00    0.00   2.00              2.00
    data             10.00       5.00  0.00      4.00    0.00   9.00              1.00
    web               8.00       0.00  4.00      0.00    0.00   4.00              0.00
    (all teams)      22.00       5.00  4.00      6.00    0.00  15.00              3.00

    """
  with_card_example(() => {
    expect bill_with_rates() == CommandResult { stdout: expected }
  })
}

test "cards that no commitment names change nothing" with scenarios {
  with_example(() => {
    write_file("rates", rates_csv)
    expect bill_with_rates() == bill()
  })
}

test "a column that only looks like rate_card is still ignored" with scenarios {
  column = each("Rate_Card", "rate card", "rate_cards")
  with_example(() => {
    expected = bill()
    lines = commitments_csv.utf8_lossy().lines()
    write_file("commitments", "{lines[0]},{column}\n{lines[1]},x\n{lines[2]},x\n")
    expect bill() == expected
  })
}

test "rate_card may be missing from the commitments, but not repeated" with scenarios {
  with_card_example(() => {
    lines = card_commitments_csv.utf8_lossy().lines()
    write_file("commitments", "{lines[0]},rate_card\n{lines[1]},x\n")
    expect bill_with_rates()
      == refused("commitments:1: the header has more than one column called rate_card")
    write_file("rates", "region,family,discount_percent\n")
    expect bill_with_rates() == refused("rates:1: the header has no column called rate_card")
  })
}

table BadRate | row: Str                | message: Str {
  repeated    | "three-year,west,m5,50" | "three-year already has a rate for m5 in west"
  free        | "other,west,m5,100"     | "discount_percent: must be at least 0 and less than 100"
  negative    | "other,west,m5,-1"      | "discount_percent: must be at least 0 and less than 100"
  no_name     | " ,west,m5,50"          | "rate_card: can't be blank"
}

test "a bad rate is named, and nothing is billed" with scenarios {
  bad = each(BadRate.all)
  with_card_example(() => {
    write_file("rates", concat([rates_csv, bad.row]))
    expect bill_with_rates() == refused("rates:4: {bad.message}")
  })
}

table BadCommitment | kind: Str     | end: Str | rest: Str          | message: Str {
  no_discount       | "spend"       | "2027"   | ",,,,,"            | "a spend commitment needs either a discount_percent or a rate_card, and no region, family, size or count"
  no_count          | "reservation" | "2027"   | "west,m5,large,,," | "a reservation needs a region, family, size and count, and no discount_percent or rate_card"
  no_hours          | "spend"       | "2026"   | ",,,,25,"          | "end must be after start"
}

test "a bad commitment is named, with the reason" with scenarios {
  bad = each(BadCommitment.all)
  row = "bad,web,{bad.kind},2026-01-01T00:00:00Z,{bad.end}-01-01T00:00:00Z,3,{bad.rest}"
  with_card_example(() => {
    write_file("commitments", concat([card_commitments_csv, row]))
    expect bill_with_rates() == refused("commitments:3: {bad.message}")
  })
}

// True if the message is one line, with a file, a line number and a reason in plain words. A
// failure with no wording of its own would show as its name and fields, as in `no_card(x)`.
fn says_why(message: Str) -> Bool {
  ["discounts", _, line, ..] = message.split(':').list() else return false
  reason = message.cut_text(":{line}: ").1 else return false
  (prose, _) = reason.cut('(')
  line.to_int() is not none
    and message.count("\n") == 1
    and prose.words().count() >= 3
    and not prose.contains("\{")
}

// These are malformed, out of range, too large, of the wrong kind, or another row's key.
const odd_cells: List<Text> = [
  "", "x", "\"", "1,2", "-1", "0", "1.5", "100", "9000000000", "large", "flat", "reservation",
  "spend", "three-year", "2026-01-01T00:00:00Z",
]

test "whatever is in a cell, a refusal says in words what's wrong" with scenarios {
  term = "2026-01-01T00:00:00Z,2027-01-01T00:00:00Z"
  commitments = concat([
    card_commitments_csv,
    "flat,ads,spend,{term},3,,,,,25,\nm5,web,reservation,{term},1,west,m5,large,2,,\n",
  ])

  rates = concat([rates_csv, "other,west,m5,30\n"])
  (name, text) = each(
    ("prices", prices_csv.utf8_lossy()),
    ("rates", rates.utf8_lossy()),
    ("commitments", commitments.utf8_lossy()),
    ("usage", usage_csv.utf8_lossy()),
  )

  rows = text.lines().map(line => line.split(',').list())
  (row, column) = (each(0..rows.size), each(0..rows[0].size))
  with_card_example(() => {
    for cell in odd_cells {
      var changed = copy rows
      changed[row][column] = cell
      write_file(name, changed.map(cells => cells.join(",")).join("\n"))
      result = bill_with_rates()
      if result.exit_code != 0 { expect result.exit_code == 1 and says_why(result.stderr) }
    }
  })
}

test "a commitment with a card needs --rates, unless it isn't in force" with scenarios {
  with_card_example(() => {
    expect bill() == refused("commitments:2: there's no rate card called three-year")
    expect bill(options: "--rates x") == refused("\"x\": no such file or folder", exit_code: 2)
    write_file("commitments", card_commitments_csv.replace("2029-01-01", "2026-12-01"))
    expect bill().stdout.lines().last()
      == "(all teams)      22.00      22.00  0.00      0.00    0.00  22.00              0.00"
  })
}

test "the example with a premium" with scenarios {
  expected = """
    team         list_cost  on_demand   own  borrowed  wasted   cost  borrowed_savings  premium_earned
    ads               4.00       0.00  0.00      2.97    0.00   2.97              1.03            0.00
    data             10.00       4.00  4.50      0.00    0.00   8.35              0.00            0.15
    web               8.00       0.00  4.80      0.00    3.60   8.28              0.00            0.12
    (all teams)      22.00       4.00  9.30      2.97    3.60  19.60              1.03            0.27

    """
  with_example(() => {
    expect bill(options: "--premium 10") == CommandResult { stdout: expected }
  })
}

test "a premium on a card" with scenarios {
  expected = """
    team,list_cost,on_demand,own,borrowed,wasted,cost,borrowed_savings,premium_earned
    ads,4.00,0.00,0.00,2.40,0.00,2.40,1.60,0.00
    data,10.00,5.00,0.00,4.80,0.00,9.80,0.20,0.00
    web,8.00,0.00,4.00,0.00,0.00,2.80,0.00,1.20

    """
  with_card_example(() => {
    expect bill(options: "--rates rates --premium 20 --csv") == CommandResult { stdout: expected }
  })
}

test "a premium of 0 adds its column, and changes nothing else" with scenarios {
  expected = """
    team,list_cost,on_demand,own,borrowed,wasted,cost,borrowed_savings,premium_earned
    ads,4.00,0.00,0.00,2.70,0.00,2.70,1.30,0.00
    data,10.00,4.00,4.50,0.00,0.00,8.50,0.00,0.00
    web,8.00,0.00,4.80,0.00,3.60,8.40,0.00,0.00

    """
  with_example(() => {
    expect bill(options: "--premium 0 --csv") == CommandResult { stdout: expected }
  })
}

test "a premium is from 0 to 100, with up to nine decimal places" with scenarios {
  out_of_range = "--premium: must be from 0 to 100 (see --help)"
  malformed = "--premium has to be a number with at most 9 decimal places (see --help)"
  with_example(() => {
    for premium in ["0.000000001", "99.999999999", "100"] {
      expect bill(options: "--premium {premium}").exit_code == 0
    }

    for premium in ["100.5", "100.000000001", "-1"] {
      expect bill(options: "--premium {premium}") == refused(out_of_range, exit_code: 2)
    }

    for premium in ["0.0000000001", "10%", "ten"] {
      expect bill(options: "--premium {premium}") == refused(malformed, exit_code: 2)
    }
  })
}
