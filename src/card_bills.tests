// Small bills with rate cards, run through the real main on a simulated machine.
import server/scenarios { CommandResult, run_command, write_file }
import ./main

const prices = """
  region,family,size,units,hourly_price
  west,m5,large,4,1
  west,m5,xlarge,8,2
  west,c5,large,4,1
  east,m5,large,4,1
  """

const commitments_header =
  "id,team,kind,start,end,hourly_fee,region,family,size,count,discount_percent,rate_card"

const term = "2026-11-30T00:00:00Z,2027-01-01T00:00:00Z"
const first = "2026-12-01T00:00:00Z"
const second = "2026-12-01T01:00:00Z"

fn with_header(header: Str, rows: [Text]) -> Text { "{header}\n{rows.join("\n")}\n" }

// Bills the first hours of December, from files that have these rows.
fn expect_bill(
  rates: [Text],
  commitments: [Text],
  usage: [Text],
  expected: CommandResult,
  hours: Int = 1,
) {
  scenarios.run(main.main, autostart: false, () => {
    write_file("prices", prices)
    write_file("rates", with_header("rate_card,region,family,discount_percent", rates))
    write_file("commitments", with_header(commitments_header, commitments))
    write_file("usage", with_header("hour,team,region,family,size,quantity", usage))

    files = "--prices prices --commitments commitments --usage usage --rates rates"
    expect run_command("{files} --from {first} --to 2026-12-01T0{hours}:00:00Z --csv") == expected
  })
}

fn charges(rows: [Text]) -> CommandResult {
  CommandResult {
    stdout: with_header("team,list_cost,on_demand,own,borrowed,wasted,cost,borrowed_savings", rows),
  }
}

fn refused(message: Str) -> CommandResult {
  CommandResult { exit_code: 1, stderr: "discounts: {message}\n" }
}

test "a fee goes to the deepest discount first, and never to usage that its card leaves out"
    with scenarios {
  expect_bill(
    rates: ["wide,west,m5,50", "wide,west,c5,20"],
    commitments: ["a,web,spend,{term},3,,,,,,wide"],
    usage: [
      "{first},web,west,c5,large,5",
      "{first},web,west,m5,xlarge,2",
      "{first},web,east,m5,large,1",
      "{second},web,west,m5,large,2",
      "{second},web,east,m5,large,3",
    ],
    expected: charges(["web,15.00,7.75,4.00,0.00,2.00,13.75,0.00"]),
    hours: 2,
  )
}

test "the purchaser is served first, and then the borrowers with the deepest discount"
    with scenarios {
  expect_bill(
    rates: ["wide,west,m5,50", "wide,west,c5,20"],
    commitments: ["a,web,spend,{term},6,,,,,,wide"],
    usage: [
      "{first},web,west,c5,large,5",
      "{first},ads,west,m5,large,6",
      "{first},data,west,m5,xlarge,1",
      "{first},ml,west,c5,large,1",
    ],
    expected: charges([
      "ads,6.00,3.00,0.00,1.50,0.00,4.50,1.50", "data,2.00,1.00,0.00,0.50,0.00,1.50,0.50",
      "ml,1.00,1.00,0.00,0.00,0.00,1.00,0.00", "web,5.00,0.00,4.00,0.00,0.00,4.00,0.00",
    ]),
  )
}

test "a team uses its reservation, its shorter card and its longer one, in that order"
    with scenarios {
  expect_bill(
    rates: ["wide,west,m5,50", "wide,west,c5,20", "west-m5,west,m5,40"],
    commitments: [
      "a,web,spend,{term},3,,,,,25,",
      "b,web,spend,{term},3,,,,,,wide",
      "c,web,spend,{term},1.2,,,,,,west-m5",
      "d,web,reservation,{term},1.2,west,m5,large,2,,",
      "e,ops,reservation,{term},0.5,west,m5,large,1,,",
    ],
    usage: ["{first},web,west,m5,large,6", "{first},web,east,m5,large,2"],
    expected: charges([
      "ops,0.00,0.00,0.00,0.00,0.50,0.50,0.00", "web,8.00,0.00,4.90,0.00,3.50,8.40,0.00",
    ]),
  )
}

test "spare reservations are lent, then cards, and then flat commitments" with scenarios {
  expect_bill(
    rates: ["wide,west,m5,50", "wide,west,c5,20"],
    commitments: [
      "a,finops,spend,{term},3,,,,,25,",
      "b,web,spend,{term},3,,,,,,wide",
      "c,data,spend,{term},1,,,,,,wide",
      "d,ops,reservation,{term},1.2,west,m5,large,2,,",
      "e,ml,spend,{term},0.9,,,,,10,",
    ],
    usage: [
      "{first},ads,west,m5,large,6",
      "{first},ads,east,m5,large,1",
      "{first},ml,west,c5,large,1",
    ],
    expected: charges([
      "ads,7.00,0.00,0.00,3.95,0.00,3.95,3.05", "data,0.00,0.00,0.00,0.00,0.50,0.50,0.00",
      "finops,0.00,0.00,0.00,0.00,2.25,2.25,0.00", "ml,1.00,0.00,0.90,0.00,0.00,0.90,0.00",
      "ops,0.00,0.00,0.00,0.00,0.00,0.00,0.00", "web,0.00,0.00,0.00,0.00,1.50,1.50,0.00",
    ]),
  )
}

test "between cards of one length, the deeper discount goes first, and then the name"
    with scenarios {
  expect_bill(
    rates: [
      "three-year,west,m5,50", "three-year,west,c5,20", "three-year,north,r6,55",
      "one-year,west,m5,25", "one-year,west,c5,20", "one-year,north,r6,30",
    ],
    commitments: [
      "a,data,spend,{term},4,,,,,,three-year",
      "b,web,spend,{term},4,,,,,,one-year",
      "c,ml,spend,2025-12-01T00:00:00Z,2026-12-01T00:00:00Z,9,,,,,,retired",
    ],
    usage: ["{first},ads,west,m5,large,4", "{first},ads,west,c5,large,1.25"],
    expected: charges([
      "ads,5.25,0.00,0.00,3.00,0.00,3.00,2.25", "data,0.00,0.00,0.00,0.00,2.00,2.00,0.00",
      "web,0.00,0.00,0.00,0.00,3.00,3.00,0.00",
    ]),
  )
}

test "usage with one discount shares in proportion, across families" with scenarios {
  expect_bill(
    rates: ["even,west,m5,37.5", "even,west,c5,37.5"],
    commitments: ["a,finops,spend,{term},5,,,,,,even"],
    usage: ["{first},ads,west,m5,large,6", "{first},web,west,c5,large,4"],
    expected: charges([
      "ads,6.00,1.20,0.00,3.00,0.00,4.20,1.80", "finops,0.00,0.00,0.00,0.00,0.00,0.00,0.00",
      "web,4.00,0.80,0.00,2.00,0.00,2.80,1.20",
    ]),
  )
}

test "a card's name has to match exactly" with scenarios {
  expect_bill(
    rates: ["wide,west,m5,50", "wide,west,c5,20"],
    commitments: ["a,web,spend,{term},3,,,,,,wide", "b,ads,spend,{term},3,,,,,,Wide"],
    usage: ["{first},web,west,m5,large,1"],
    expected: refused("commitments:3: there's no rate card called Wide"),
  )
}

test "a card's second row for a family is refused" with scenarios {
  expect_bill(
    rates: ["wide,west,m5,50", "wide,west,c5,20", "other,west,m5,30", "wide,west,m5,50"],
    commitments: ["a,web,spend,{term},3,,,,,,wide"],
    usage: ["{first},web,west,m5,large,1"],
    expected: refused("rates:5: wide already has a rate for m5 in west"),
  )
}
