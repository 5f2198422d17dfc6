// Tests of the command with rate cards.
import server/scenarios { CommandResult, write_file }
import ./harness {
  Input, bill, card_commitments_csv, charges, commitments_csv, expect_bill, hour, rates_csv,
  refused, term, with_card_example, with_example, with_input,
}

const long_term = "2026-11-30T00:00:00Z,2027-01-01T00:00:00Z"

// The first hour: web draws 3 of the fee of 5, and ads's m5 takes the rest ahead of data's c5. The
// second: web draws 1, and the other 4 cover 5 of data's c5.
test "the example with a card" with scenarios {
  expected = """
    team         list_cost  on_demand   own  borrowed  wasted   cost  borrowed_savings
    ads               4.00       0.00  0.00      2.00    0.00   2.00              2.00
    data             10.00       5.00  0.00      4.00    0.00   9.00              1.00
    web               8.00       0.00  4.00      0.00    0.00   4.00              0.00
    (all teams)      22.00       5.00  4.00      6.00    0.00  15.00              3.00

    """
  with_card_example(() => {
    expect bill("--rates rates.csv") == CommandResult { stdout: expected }
  })
}

test "a fee goes to the deepest discount first, and never to usage that its card leaves out"
    with scenarios {
  input = Input {
    rates: ["wide,west,m5,50", "wide,west,c5,20"],
    commitments: ["a,web,spend,{long_term},3,,,,,,wide"],
    usage: [
      "{hour(0)},web,west,c5,large,5",
      "{hour(0)},web,west,m5,xlarge,2",
      "{hour(0)},web,east,m5,large,1",
      "{hour(1)},web,west,m5,large,2",
      "{hour(1)},web,east,m5,large,3",
    ],
  }

  expected = charges(["web,15.00,7.75,4.00,0.00,2.00,13.75,0.00"])

  expect_bill(input, expected, hours: 2)
}

test "the purchaser is served first, and then the borrowers with the deepest discount"
    with scenarios {
  input = Input {
    rates: ["wide,west,m5,50", "wide,west,c5,20"],
    commitments: ["a,web,spend,{long_term},6,,,,,,wide"],
    usage: [
      "{hour(0)},web,west,c5,large,5",
      "{hour(0)},ads,west,m5,large,6",
      "{hour(0)},data,west,m5,xlarge,1",
      "{hour(0)},ml,west,c5,large,1",
    ],
  }

  expect_bill(input, charges([
    "ads,6.00,3.00,0.00,1.50,0.00,4.50,1.50", "data,2.00,1.00,0.00,0.50,0.00,1.50,0.50",
    "ml,1.00,1.00,0.00,0.00,0.00,1.00,0.00", "web,5.00,0.00,4.00,0.00,0.00,4.00,0.00",
  ]))
}

test "a team uses its reservation, its shorter card and its longer one, in that order"
    with scenarios {
  input = Input {
    rates: ["wide,west,m5,50", "wide,west,c5,20", "west-m5,west,m5,40"],
    commitments: [
      "a,web,spend,{long_term},3,,,,,25,",
      "b,web,spend,{long_term},3,,,,,,wide",
      "c,web,spend,{long_term},1.2,,,,,,west-m5",
      "d,web,reservation,{long_term},1.2,west,m5,large,2,,",
      "e,ops,reservation,{long_term},0.5,west,m5,large,1,,",
    ],
    usage: ["{hour(0)},web,west,m5,large,6", "{hour(0)},web,east,m5,large,2"],
  }

  expect_bill(input, charges([
    "ops,0.00,0.00,0.00,0.00,0.50,0.50,0.00", "web,8.00,0.00,4.90,0.00,3.50,8.40,0.00",
  ]))
}

test "spare reservations are lent, then cards, and then flat commitments" with scenarios {
  input = Input {
    rates: ["wide,west,m5,50", "wide,west,c5,20"],
    commitments: [
      "a,finops,spend,{long_term},3,,,,,25,",
      "b,web,spend,{long_term},3,,,,,,wide",
      "c,data,spend,{long_term},1,,,,,,wide",
      "d,ops,reservation,{long_term},1.2,west,m5,large,2,,",
      "e,ml,spend,{long_term},0.9,,,,,10,",
    ],
    usage: [
      "{hour(0)},ads,west,m5,large,6",
      "{hour(0)},ads,east,m5,large,1",
      "{hour(0)},ml,west,c5,large,1",
    ],
  }

  expect_bill(input, charges([
    "ads,7.00,0.00,0.00,3.95,0.00,3.95,3.05", "data,0.00,0.00,0.00,0.00,0.50,0.50,0.00",
    "finops,0.00,0.00,0.00,0.00,2.25,2.25,0.00", "ml,1.00,0.00,0.90,0.00,0.00,0.90,0.00",
    "ops,0.00,0.00,0.00,0.00,0.00,0.00,0.00", "web,0.00,0.00,0.00,0.00,1.50,1.50,0.00",
  ]))
}

test "between cards of one length, the deeper discount goes first, and then the name"
    with scenarios {
  input = Input {
    rates: [
      "three-year,west,m5,50", "three-year,west,c5,20", "three-year,north,r6,55",
      "one-year,west,m5,25", "one-year,west,c5,20", "one-year,north,r6,30",
    ],
    commitments: [
      "a,data,spend,{long_term},4,,,,,,three-year",
      "b,web,spend,{long_term},4,,,,,,one-year",
      "c,ml,spend,2025-12-01T00:00:00Z,2026-12-01T00:00:00Z,9,,,,,,retired",
    ],
    usage: ["{hour(0)},ads,west,m5,large,4", "{hour(0)},ads,west,c5,large,1.25"],
  }

  expect_bill(input, charges([
    "ads,5.25,0.00,0.00,3.00,0.00,3.00,2.25", "data,0.00,0.00,0.00,0.00,2.00,2.00,0.00",
    "web,0.00,0.00,0.00,0.00,3.00,3.00,0.00",
  ]))
}

test "usage with one discount shares in proportion, across families" with scenarios {
  input = Input {
    rates: ["even,west,m5,37.5", "even,west,c5,37.5"],
    commitments: ["a,finops,spend,{long_term},5,,,,,,even"],
    usage: ["{hour(0)},ads,west,m5,large,6", "{hour(0)},web,west,c5,large,4"],
  }

  expect_bill(input, charges([
    "ads,6.00,1.20,0.00,3.00,0.00,4.20,1.80", "finops,0.00,0.00,0.00,0.00,0.00,0.00,0.00",
    "web,4.00,0.80,0.00,2.00,0.00,2.80,1.20",
  ]))
}

test "a card's name has to match exactly" with scenarios {
  input = Input {
    rates: ["wide,west,m5,50", "wide,west,c5,20"],
    commitments: ["a,web,spend,{long_term},3,,,,,,wide", "b,ads,spend,{long_term},3,,,,,,Wide"],
    usage: ["{hour(0)},web,west,m5,large,1"],
  }

  expect_bill(input, refused("commitments.csv:3: there's no rate card called Wide"))
}

test "a card's second row for a family is refused" with scenarios {
  input = Input {
    rates: ["wide,west,m5,50", "wide,west,c5,20", "other,west,m5,30", "wide,west,m5,50"],
    commitments: ["a,web,spend,{long_term},3,,,,,,wide"],
    usage: ["{hour(0)},web,west,m5,large,1"],
  }

  expect_bill(input, refused("rates.csv:5: wide already has a rate for m5 in west"))
}

test "a commitment that has expired needs no card, but keeps its id" with scenarios {
  input = Input {
    commitments: [
      "plan,web,spend,2025-12-01T00:00:00Z,{hour(0)},3,,,,,,retired",
      "plan,ads,spend,{term},3,,,,,25,",
    ],
    usage: ["{hour(0)},web,west,m5,large,1"],
  }

  with_input(input, () => {
    expect bill(to: 1) == refused("commitments.csv:3: there's already a commitment called plan")
  })
}

test "a row with no price can take a card's commitments past the size limit" with scenarios {
  input = Input {
    rates: ["steep,west,m5,10", "steep,north,r6,99"],
    commitments: ["a,web,spend,{term},92000000,,,,,,steep", "b,ads,spend,{term},300000,,,,,,steep"],
    usage: ["{hour(0)},web,west,m5,large,1"],
  }

  reason = "this takes a total past 9.2 billion, which is too large to count exactly"
  expect_bill(input, refused("commitments.csv:3: {reason}"))
}

test "cards that no commitment names change nothing" with scenarios {
  with_example(() => {
    write_file("rates.csv", rates_csv)
    expect bill("--rates rates.csv") == bill()
  })
}

test "a column that only looks like rate_card is still ignored" with scenarios {
  column = each("Rate_Card", "rate card", "rate_cards")
  with_example(() => {
    expected = bill()
    lines = commitments_csv.utf8_lossy().lines()
    write_file("commitments.csv", "{lines[0]},{column}\n{lines[1]},x\n{lines[2]},x\n")
    expect bill() == expected
  })
}

test "rate_card may be missing from the commitments, but not repeated" with scenarios {
  with_card_example(() => {
    lines = card_commitments_csv.utf8_lossy().lines()
    write_file("commitments.csv", "{lines[0]},rate_card\n{lines[1]},x\n")
    expect bill("--rates rates.csv")
      == refused("commitments.csv:1: the header has more than one column called rate_card")
    write_file("rates.csv", "region,family,discount_percent\n")
    expect bill("--rates rates.csv")
      == refused("rates.csv:1: the header has no column called rate_card")
  })
}

table BadRate | row: Str                | message: Str {
  repeated    | "three-year,west,m5,50" | "three-year already has a rate for m5 in west"
  free        | "other,west,m5,100"     | "discount_percent: must be at least 0 and less than 100"
  negative    | "other,west,m5,-1"      | "discount_percent: must be at least 0 and less than 100"
  no_name     | " ,west,m5,50"          | "rate_card: can't be blank"
}

test "a bad rate is named, and nothing is billed" with scenarios {
  bad = each(BadRate.all)
  with_card_example(() => {
    write_file("rates.csv", concat([rates_csv, bad.row]))
    expect bill("--rates rates.csv") == refused("rates.csv:4: {bad.message}")
  })
}

test "a commitment with a card needs --rates, unless it isn't in force" with scenarios {
  with_card_example(() => {
    expect bill() == refused("commitments.csv:2: there's no rate card called three-year")
    expect bill("--rates x") == refused("\"x\": no such file or folder", exit_code: 2)
    write_file("commitments.csv", card_commitments_csv.replace("2029-01-01", "2026-12-01"))
    expect bill().stdout.lines().last()
      == "(all teams)      22.00      22.00  0.00      0.00    0.00  22.00              0.00"
  })
}
