// Tests of the command's warnings, about bills that may be wrong.
import server/scenarios { CommandResult, run_command, write_file }
import ./harness {
  Input, bill, charges, commitments_header, expect_bill, files, hour, messages, prices_header,
  rates_header, term, usage_header, with_example, with_header, with_input, write_files,
}

const reservation = "web-m5,web,reservation,{term},1.2,west,m5,large,2,,"

test "usage outside the period is left out, and counted" with scenarios {
  with_example(() => {
    result = bill(to: 1)
    expect result.exit_code == 0
    expect result.stderr == "discounts: usage rows outside the period, and not billed: 2\n"
    expect result.stdout.lines().last()
      == "(all teams)      12.00       0.00  5.10      2.70    0.00  7.80              1.30"
  })
}

test "two hours of usage, billed for all of December, get a warning" with scenarios {
  with_example(() => {
    result = run_command("{files} --from 2026-12-01T00:00:00Z --to 2027-01-01T00:00:00Z")
    expect result.exit_code == 0
    expect result.stdout.lines().last()
      == "(all teams)      22.00       4.00  9.30      2.70  5791.20  5807.20              1.30"
    expect result.stderr
      == "discounts: hours with no usage rows: 742, the first 2026-12-01T02:00:00Z\n"
  })
}

test "hours with no usage rows are counted, and a quantity of 0 is a row" with scenarios {
  usage: List<Text> = [
    "{hour(3)},web,west,m5,large,1",
    "{hour(0)},web,west,m5,large,2",
    "{hour(1)},web,west,m5,large,0",
    "{hour(5)},web,west,m5,large,9",
  ]

  expected = charges(["web,3.00,0.00,1.80,0.00,4.20,6.00,0.00"], warnings: [
    "usage rows outside the period, and not billed: 1",
    "hours with no usage rows: 2, the first 2026-12-01T02:00:00Z",
  ])

  expect_bill(Input { commitments: [reservation], usage }, expected, hours: 5)
}

type EarlyHour = Int where 0 <= it < 6
type Run = one | zero | free

// The ledger keeps nothing of usage that costs nothing, but it's still a row.
table cells_of(run: Run) -> Str {
  :one  => "web,west,m5,large,1"
  :zero => "web,west,m5,large,0"
  :free => "web,west,t2,free,1"
}

test "any hours without a row are reported, and billed as if nothing ran" (
  rows: List<(EarlyHour, Run)>,
  first: EarlyHour,
  last: EarlyHour,
) with scenarios {
  (from, to) = (min(first, last), max(first, last) + 1)
  usage = rows.map(((at, run)) => "{hour(at)},{cells_of(run)}")
  input = Input { commitments: [reservation], usage }

  var missing = List<Int>()
  for at in from..to {
    if not rows.any(row => row.0 == at) { missing.push(at) }
  }

  var expected = List<Text>()
  outside = rows.count(row => not from <= row.0 < to)
  if outside > 0 {
    expected.push("usage rows outside the period, and not billed: {outside}")
  }

  options = each("--rates rates.csv", "--rates rates.csv --csv")
  zeros = missing.map(at => "{hour(at)},{cells_of(:zero)}")
  with_input(Input { ..input, usage: usage + zeros }, () => {
    complete = bill(options, from, to)
    expect complete.stderr == messages(expected)

    if missing.first() is some(at) {
      expected.push("hours with no usage rows: {missing.size}, the first {hour(at)}")
    }

    write_files(input)
    expect bill(options, from, to)
      == CommandResult { stdout: complete.stdout, stderr: messages(expected) }
  })
}

test "a card with no priced row is named, and one with a priced row at 0% isn't" with scenarios {
  input = Input {
    rates: ["three-year,West,m5,50", "one-year,north,r6,30", "one-year,west,c5,0"],
    commitments: [
      "web-plan,web,spend,{term},50,,,,,,three-year",
      "ads-plan,ads,spend,{term},10,,,,,,one-year",
    ],
    usage: ["{hour(0)},web,west,m5,large,100", "{hour(0)},ads,west,c5,large,10"],
  }

  expected = charges(
    ["ads,10.00,0.00,10.00,0.00,0.00,10.00,0.00", "web,100.00,100.00,0.00,0.00,50.00,150.00,0.00"],
    warnings: ["no row of rate card three-year has a price"],
  )

  expect_bill(input, expected)
}

// These are in name order.
table Plan | card: Str {
  capital  | "Wide"
  spaced   | "one year"
  wide     | "wide"
}

table Family | cells: Str | has_price: Bool {
  in_use     | "west,m5"  | true
  unused     | "east,c5"  | true
  free       | "west,t2"  | true
  misspelled | "West,m5"  | false
  crossed    | "east,m5"  | false
  unknown    | "north,r6" | false
}

// The period is the hours 2 and 3.
table Term | start: Int | end: Int | is_in_force: Bool {
  ending   | 0          | 3        | true
  starting | 3          | 9        | true
  expired  | 0          | 2        | false
  future   | 4          | 9        | false
}

type Fee = Int where 0 <= it <= 2

test "any card in force with no priced row is reported, once and in name order" (
  first_rows: [Family; 3],
  more_rows: List<(Plan, Family)>,
  bought: List<(Plan, Term, Fee)>,
) with scenarios {
  var rows = List<(Plan, Family)>()
  for at, plan in reverse Plan.all { rows.push((plan, first_rows[at])) }
  for row in more_rows.first_items(3) { _ = rows.push_unique(row) }

  var commitments: List<Text> = [reservation]
  for id, (plan, span, fee) in bought {
    commitments.push("{id},ads,spend,{hour(span.start)},{hour(span.end)},{fee},,,,,,{plan.card}")
  }

  input = Input {
    prices: ["west,m5,large,4,1", "east,c5,metal,96,20", "west,t2,free,1,0"],
    rates: rows.map(((plan, family)) => "{plan.card},{family.cells},50"),
    commitments,
    usage: ["{hour(2)},web,west,m5,large,5", "{hour(3)},ads,west,m5,large,1"],
  }

  useless = Plan.all.filter(plan => {
    bought.any(one => one.0 == plan and one.1.is_in_force)
      and not rows.any(row => row.0 == plan and row.1.has_price)
  })

  more_prices =
    Family.all.filter(family => not family.has_price).map(family => "{family.cells},large,4,1")
  with_input(Input { ..input, prices: input.prices + more_prices }, () => {
    all_priced = bill("--rates rates.csv --csv", from: 2, to: 4)
    expect all_priced.stderr == ""
    write_files(input)
    expect bill("--rates rates.csv --csv", from: 2, to: 4) == CommandResult {
      stdout: all_priced.stdout,
      stderr: messages(useless.map(plan => "no row of rate card {plan.card} has a price")),
    }
  })
}

test "two ditto marks are still read as one quoted cell, but get a warning" with scenarios {
  rows = [`1,batch`, `2,"`, `4,"`].map(rest => "{hour(0)},web,west,m5,large,{rest}")
  with_input(Input {}, () => {
    write_file("usage.csv", with_header("{usage_header},note", rows))
    expect bill("--rates rates.csv --csv", to: 1)
      == charges(["web,3.00,3.00,0.00,0.00,0.00,3.00,0.00"], warnings: [
        "usage.csv:3: rows that span lines, starting with this one: 1",
      ])
  })
}

// A row's last cell, which is ignored, and whatever follows it up to the next row.
table Note    | text: Str         | spans_lines: Bool {
  plain       | "batch"           | false
  quoted      | "\"a,\"\"b\"\"\"" | false
  then_blanks | "batch\n\n"       | false
  two_lines   | "\"a\nb\""        | true
  gap_inside  | "\"\n\n\"\"\n\""  | true
  padded      | " \"a\nb\" \n"    | true
}

// Each file's header and two rows.
const noted_files: List<(Text, List<Text>)> = [
  ("prices.csv", [prices_header, "west,m5,large,4,1", "west,c5,large,4,1"]),
  ("rates.csv", [rates_header, "wide,west,m5,50", "wide,west,c5,20"]),
  ("commitments.csv", [commitments_header, reservation, "plan,ads,spend,{term},3,,,,,,wide"]),
  (
    "usage.csv",
    [
      usage_header,
      "2026-12-01T00:00:00Z,web,west,m5,large,3",
      "2026-12-01T00:00:00Z,ads,west,c5,large,9",
    ],
  ),
]

test "any file with rows that span lines is reported once, with the first and the count" (
  notes: [[Note; 3]; 4],
  has_crlf: Bool,
  starts_blank: Bool,
  ends_with_newline: Bool,
) with scenarios {
  with_input(Input {}, () => {
    for (name, rows) in noted_files { write_file(name, rows.join("\n")) }
    without_notes = bill("--rates rates.csv --csv", to: 1)
    expect without_notes.stderr == ""

    var expected = List<Text>()
    for file, (name, rows) in noted_files {
      var text: Text = if starts_blank { "\n" } else { "" }, starts = List<Int>()
      for at, note in notes[file] {
        if note.spans_lines { starts.push(text.count("\n") + 1) }
        text.add("{rows[at]},{note.text}\n")
      }

      if not ends_with_newline { _ = text.pop() }
      write_file(name, text.replace("\n", if has_crlf { "\r\n" } else { "\n" }))
      if starts.first() is some(line) {
        expected.push("{name}:{line}: rows that span lines, starting with this one: {starts.size}")
      }
    }

    expect bill("--rates rates.csv --csv", to: 1)
      == CommandResult { stdout: without_notes.stdout, stderr: messages(expected) }
  })
}

test "a file that's given for two options gets one warning" with scenarios {
  header = "{prices_header},rate_card,discount_percent,note"
  with_input(Input { usage: ["{hour(0)},web,west,m5,large,1"] }, () => {
    write_file("both.csv", with_header(header, ["west,m5,large,4,1,wide,50,\"a\nb\""]))
    options = files.replace("prices.csv", "both.csv") + " --rates both.csv"
    expect run_command("{options} --from {hour(0)} --to {hour(1)}").stderr
      == messages(["both.csv:2: rows that span lines, starting with this one: 1"])
  })
}

test "every kind of warning may come at once, and each is one line" with scenarios {
  input = Input {
    rates: ["\"a\nb\",West,m5,50"],
    commitments: ["plan,web,spend,{term},1,,,,,,\"a\nb\""],
    usage: ["{hour(1)},\"w\neb\",west,m5,large,1"],
  }

  expected = charges(["web,0.00,0.00,0.00,0.00,1.00,1.00,0.00"], warnings: [
    "rates.csv:2: rows that span lines, starting with this one: 1",
    "commitments.csv:2: rows that span lines, starting with this one: 1",
    `no row of rate card a\x0ab has a price`,
    "usage.csv:2: rows that span lines, starting with this one: 1",
    "usage rows outside the period, and not billed: 1",
    "hours with no usage rows: 1, the first 2026-12-01T00:00:00Z",
  ])

  expect_bill(input, expected)
}
