// Small bills with a premium, run through the real main on a simulated machine.
import server/scenarios { CommandResult, run_command, write_file }
import ./main

const prices = """
  region,family,size,units,hourly_price
  west,m5,large,4,1
  west,m5,xlarge,8,2
  east,c5,large,4,0.8
  """

const commitments_header =
  "id,team,kind,start,end,hourly_fee,region,family,size,count,discount_percent"

const charges_header =
  "team,list_cost,on_demand,own,borrowed,wasted,cost,borrowed_savings,premium_earned"

const term = "2026-12-01T00:00:00Z,2026-12-02T00:00:00Z"
const first = "2026-12-01T00:00:00Z"
const second = "2026-12-01T01:00:00Z"

fn with_header(header: Str, rows: [Text]) -> Text { "{header}\n{rows.join("\n")}\n" }

// Bills the first hours of December, from files that have these rows.
fn expect_bill(premium: Str, hours: Int, commitments: [Text], usage: [Text], charges: [Text]) {
  scenarios.run(main.main, autostart: false, () => {
    write_file("prices", prices)
    write_file("commitments", with_header(commitments_header, commitments))
    write_file("usage", with_header("hour,team,region,family,size,quantity", usage))

    files = "--prices prices --commitments commitments --usage usage"
    period = "--from {first} --to 2026-12-01T{hours.zero_pad(2)}:00:00Z"
    expect run_command("{files} {period} --premium {premium} --csv")
      == CommandResult { stdout: with_header(charges_header, charges) }
  })
}

test "a central buyer's cost may be below zero" with scenarios {
  expect_bill(
    premium: "12.5",
    hours: 2,
    commitments: ["central,finops,spend,{term},6,,,,,40"],
    usage: [
      "{first},web,west,m5,large,12",
      "{second},web,west,m5,large,4",
      "{second},ads,west,m5,large,4",
    ],
    charges: [
      "ads,4.00,0.00,0.00,2.70,0.00,2.70,1.30,0.00",
      "finops,0.00,0.00,0.00,0.00,1.20,-0.15,0.00,1.35",
      "web,16.00,2.00,0.00,9.45,0.00,11.45,4.55,0.00",
    ],
  )
}

test "each purchaser earns on its own commitments, and nothing on a free one" with scenarios {
  expect_bill(
    premium: "100",
    hours: 1,
    commitments: [
      "a-m5,ads,reservation,{term},1.6,west,m5,large,4,",
      "d-m5,data,reservation,{term},1.2,west,m5,large,4,",
      "o-m5,ops,reservation,{term},0,west,m5,large,4,",
    ],
    usage: ["{first},web,west,m5,large,6"],
    charges: [
      "ads,0.00,0.00,0.00,0.00,0.80,0.00,0.00,0.80", "data,0.00,0.00,0.00,0.00,0.60,0.00,0.00,0.60",
      "ops,0.00,0.00,0.00,0.00,0.00,0.00,0.00,0.00", "web,6.00,0.00,0.00,2.80,0.00,2.80,3.20,0.00",
    ],
  )
}

test "a team may both pay a premium and earn one" with scenarios {
  expect_bill(
    premium: "25",
    hours: 1,
    commitments: [
      "a-c5,ads,reservation,{term},2,east,c5,large,5,",
      "w-m5,web,reservation,{term},3,west,m5,large,5,",
    ],
    usage: [
      "{first},ads,west,m5,large,4",
      "{first},web,west,m5,large,2",
      "{first},web,east,c5,large,2",
      "{first},ads,east,c5,large,1",
    ],
    charges: [
      "ads,4.80,1.00,0.40,2.25,0.80,4.25,0.75,0.20", "web,3.60,0.00,1.20,1.00,0.00,1.75,0.60,0.45",
    ],
  )
}

test "a premium isn't rounded to cents hour by hour" with scenarios {
  expect_bill(
    premium: "10",
    hours: 10,
    commitments: ["w-m5,web,reservation,{term},0.5,west,m5,large,1,"],
    usage: List.filled_by(10, hour => "2026-12-01T0{hour}:00:00Z,ads,west,m5,large,0.08"),
    charges: [
      "ads,0.80,0.00,0.00,0.44,0.00,0.44,0.36,0.00", "web,0.00,0.00,0.00,0.00,4.60,4.56,0.00,0.04",
    ],
  )
}

test "a borrower never pays more than list price, and its lender earns just what was paid"
    with scenarios {
  expect_bill(
    premium: "10",
    hours: 1,
    commitments: ["central,finops,spend,{term},9.5,,,,,5"],
    usage: ["{first},web,west,m5,large,10"],
    charges: [
      "finops,0.00,0.00,0.00,0.00,0.00,-0.50,0.00,0.50",
      "web,10.00,0.00,0.00,10.00,0.00,10.00,0.00,0.00",
    ],
  )
}

test "a name beside a cost below zero is still quoted, and can't run as a formula" with scenarios {
  (name, written) = each(("=1+1", `"'=1+1"`), (`"a,b"`, `"a,b"`), ("007", `"'007"`))
  expect_bill(
    premium: "20",
    hours: 1,
    commitments: ["central,{name},spend,{term},3,,,,,25"],
    usage: ["{first},web,west,m5,large,4"],
    charges: [
      "{written},0.00,0.00,0.00,0.00,0.00,-0.60,0.00,0.60",
      "web,4.00,0.00,0.00,3.60,0.00,3.60,0.40,0.00",
    ],
  )
}
