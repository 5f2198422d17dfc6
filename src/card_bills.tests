// Tests of the command with rate cards.
import server/scenarios
import ./harness { Input, charges, expect_bill, hour, refused }

const long_term = "2026-11-30T00:00:00Z,2027-01-01T00:00:00Z"

test "a fee goes to the deepest discount first, and never to usage that its card leaves out"
    with scenarios {
  input = Input {
    rates: ["wide,west,m5,50", "wide,west,c5,20"],
    commitments: ["a,web,spend,{long_term},3,,,,,,wide"],
    usage: [
      "{hour(0)},web,west,c5,large,5",
      "{hour(0)},web,west,m5,xlarge,2",
      "{hour(0)},web,east,m5,large,1",
      "{hour(1)},web,west,m5,large,2",
      "{hour(1)},web,east,m5,large,3",
    ],
  }

  expected = charges(["web,15.00,7.75,4.00,0.00,2.00,13.75,0.00"])

  expect_bill(input, expected, hours: 2)
}

test "the purchaser is served first, and then the borrowers with the deepest discount"
    with scenarios {
  input = Input {
    rates: ["wide,west,m5,50", "wide,west,c5,20"],
    commitments: ["a,web,spend,{long_term},6,,,,,,wide"],
    usage: [
      "{hour(0)},web,west,c5,large,5",
      "{hour(0)},ads,west,m5,large,6",
      "{hour(0)},data,west,m5,xlarge,1",
      "{hour(0)},ml,west,c5,large,1",
    ],
  }

  expect_bill(input, charges([
    "ads,6.00,3.00,0.00,1.50,0.00,4.50,1.50", "data,2.00,1.00,0.00,0.50,0.00,1.50,0.50",
    "ml,1.00,1.00,0.00,0.00,0.00,1.00,0.00", "web,5.00,0.00,4.00,0.00,0.00,4.00,0.00",
  ]))
}

test "a team uses its reservation, its shorter card and its longer one, in that order"
    with scenarios {
  input = Input {
    rates: ["wide,west,m5,50", "wide,west,c5,20", "west-m5,west,m5,40"],
    commitments: [
      "a,web,spend,{long_term},3,,,,,25,",
      "b,web,spend,{long_term},3,,,,,,wide",
      "c,web,spend,{long_term},1.2,,,,,,west-m5",
      "d,web,reservation,{long_term},1.2,west,m5,large,2,,",
      "e,ops,reservation,{long_term},0.5,west,m5,large,1,,",
    ],
    usage: ["{hour(0)},web,west,m5,large,6", "{hour(0)},web,east,m5,large,2"],
  }

  expect_bill(input, charges([
    "ops,0.00,0.00,0.00,0.00,0.50,0.50,0.00", "web,8.00,0.00,4.90,0.00,3.50,8.40,0.00",
  ]))
}

test "spare reservations are lent, then cards, and then flat commitments" with scenarios {
  input = Input {
    rates: ["wide,west,m5,50", "wide,west,c5,20"],
    commitments: [
      "a,finops,spend,{long_term},3,,,,,25,",
      "b,web,spend,{long_term},3,,,,,,wide",
      "c,data,spend,{long_term},1,,,,,,wide",
      "d,ops,reservation,{long_term},1.2,west,m5,large,2,,",
      "e,ml,spend,{long_term},0.9,,,,,10,",
    ],
    usage: [
      "{hour(0)},ads,west,m5,large,6",
      "{hour(0)},ads,east,m5,large,1",
      "{hour(0)},ml,west,c5,large,1",
    ],
  }

  expect_bill(input, charges([
    "ads,7.00,0.00,0.00,3.95,0.00,3.95,3.05", "data,0.00,0.00,0.00,0.00,0.50,0.50,0.00",
    "finops,0.00,0.00,0.00,0.00,2.25,2.25,0.00", "ml,1.00,0.00,0.90,0.00,0.00,0.90,0.00",
    "ops,0.00,0.00,0.00,0.00,0.00,0.00,0.00", "web,0.00,0.00,0.00,0.00,1.50,1.50,0.00",
  ]))
}

test "between cards of one length, the deeper discount goes first, and then the name"
    with scenarios {
  input = Input {
    rates: [
      "three-year,west,m5,50", "three-year,west,c5,20", "three-year,north,r6,55",
      "one-year,west,m5,25", "one-year,west,c5,20", "one-year,north,r6,30",
    ],
    commitments: [
      "a,data,spend,{long_term},4,,,,,,three-year",
      "b,web,spend,{long_term},4,,,,,,one-year",
      "c,ml,spend,2025-12-01T00:00:00Z,2026-12-01T00:00:00Z,9,,,,,,retired",
    ],
    usage: ["{hour(0)},ads,west,m5,large,4", "{hour(0)},ads,west,c5,large,1.25"],
  }

  expect_bill(input, charges([
    "ads,5.25,0.00,0.00,3.00,0.00,3.00,2.25", "data,0.00,0.00,0.00,0.00,2.00,2.00,0.00",
    "web,0.00,0.00,0.00,0.00,3.00,3.00,0.00",
  ]))
}

test "usage with one discount shares in proportion, across families" with scenarios {
  input = Input {
    rates: ["even,west,m5,37.5", "even,west,c5,37.5"],
    commitments: ["a,finops,spend,{long_term},5,,,,,,even"],
    usage: ["{hour(0)},ads,west,m5,large,6", "{hour(0)},web,west,c5,large,4"],
  }

  expect_bill(input, charges([
    "ads,6.00,1.20,0.00,3.00,0.00,4.20,1.80", "finops,0.00,0.00,0.00,0.00,0.00,0.00,0.00",
    "web,4.00,0.80,0.00,2.00,0.00,2.80,1.20",
  ]))
}

test "a card's name has to match exactly" with scenarios {
  input = Input {
    rates: ["wide,west,m5,50", "wide,west,c5,20"],
    commitments: ["a,web,spend,{long_term},3,,,,,,wide", "b,ads,spend,{long_term},3,,,,,,Wide"],
    usage: ["{hour(0)},web,west,m5,large,1"],
  }

  expect_bill(input, refused("commitments.csv:3: there's no rate card called Wide"))
}

test "a card's second row for a family is refused" with scenarios {
  input = Input {
    rates: ["wide,west,m5,50", "wide,west,c5,20", "other,west,m5,30", "wide,west,m5,50"],
    commitments: ["a,web,spend,{long_term},3,,,,,,wide"],
    usage: ["{hour(0)},web,west,m5,large,1"],
  }

  expect_bill(input, refused("rates.csv:5: wide already has a rate for m5 in west"))
}
