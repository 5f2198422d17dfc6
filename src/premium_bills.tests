// Tests of the command with a premium.
import server/scenarios { CommandResult }
import ./harness {
  Input, bill, expect_bill, hour, premium_charges, refused, term, with_card_example, with_example,
  with_input,
}

test "the example with a premium" with scenarios {
  expected = """
    team         list_cost  on_demand   own  borrowed  wasted   cost  borrowed_savings  premium_earned
    ads               4.00       0.00  0.00      2.97    0.00   2.97              1.03            0.00
    data             10.00       4.00  4.50      0.00    0.00   8.35              0.00            0.15
    web               8.00       0.00  4.80      0.00    3.60   8.28              0.00            0.12
    (all teams)      22.00       4.00  9.30      2.97    3.60  19.60              1.03            0.27

    """
  with_example(() => {
    expect bill("--premium 10") == CommandResult { stdout: expected }
  })
}

test "a premium on a card" with scenarios {
  expected = """
    team,list_cost,on_demand,own,borrowed,wasted,cost,borrowed_savings,premium_earned
    ads,4.00,0.00,0.00,2.40,0.00,2.40,1.60,0.00
    data,10.00,5.00,0.00,4.80,0.00,9.80,0.20,0.00
    web,8.00,0.00,4.00,0.00,0.00,2.80,0.00,1.20

    """
  with_card_example(() => {
    expect bill("--rates rates.csv --premium 20 --csv") == CommandResult { stdout: expected }
  })
}

test "a premium of 0 adds its column, and changes nothing else" with scenarios {
  expected = """
    team,list_cost,on_demand,own,borrowed,wasted,cost,borrowed_savings,premium_earned
    ads,4.00,0.00,0.00,2.70,0.00,2.70,1.30,0.00
    data,10.00,4.00,4.50,0.00,0.00,8.50,0.00,0.00
    web,8.00,0.00,4.80,0.00,3.60,8.40,0.00,0.00

    """
  with_example(() => {
    expect bill("--premium 0 --csv") == CommandResult { stdout: expected }
  })
}

test "a premium is from 0 to 100, with up to nine decimal places" with scenarios {
  out_of_range = "--premium: must be from 0 to 100 (see --help)"
  malformed = "--premium has to be a number with at most 9 decimal places (see --help)"
  with_example(() => {
    for premium in ["0.000000001", "99.999999999", "100"] {
      expect bill("--premium {premium}").exit_code == 0
    }

    for premium in ["100.5", "100.000000001", "-1"] {
      expect bill("--premium {premium}") == refused(out_of_range, exit_code: 2)
    }

    for premium in ["0.0000000001", "10%", "ten"] {
      expect bill("--premium {premium}") == refused(malformed, exit_code: 2)
    }
  })
}

test "a central buyer's cost may be below zero" with scenarios {
  input = Input {
    commitments: ["central,finops,spend,{term},6,,,,,40,"],
    usage: [
      "{hour(0)},web,west,m5,large,12",
      "{hour(1)},web,west,m5,large,4",
      "{hour(1)},ads,west,m5,large,4",
    ],
  }

  expected = premium_charges([
    "ads,4.00,0.00,0.00,2.70,0.00,2.70,1.30,0.00",
    "finops,0.00,0.00,0.00,0.00,1.20,-0.15,0.00,1.35",
    "web,16.00,2.00,0.00,9.45,0.00,11.45,4.55,0.00",
  ])

  expect_bill(input, expected, "--premium 12.5", hours: 2)
}

test "each purchaser earns on its own commitments, and nothing on a free one" with scenarios {
  input = Input {
    commitments: [
      "a-m5,ads,reservation,{term},1.6,west,m5,large,4,,",
      "d-m5,data,reservation,{term},1.2,west,m5,large,4,,",
      "o-m5,ops,reservation,{term},0,west,m5,large,4,,",
    ],
    usage: ["{hour(0)},web,west,m5,large,6"],
  }

  expected = premium_charges([
    "ads,0.00,0.00,0.00,0.00,0.80,0.00,0.00,0.80", "data,0.00,0.00,0.00,0.00,0.60,0.00,0.00,0.60",
    "ops,0.00,0.00,0.00,0.00,0.00,0.00,0.00,0.00", "web,6.00,0.00,0.00,2.80,0.00,2.80,3.20,0.00",
  ])

  expect_bill(input, expected, "--premium 100")
}

test "a team may both pay a premium and earn one" with scenarios {
  input = Input {
    commitments: [
      "a-c5,ads,reservation,{term},2,east,c5,large,5,,",
      "w-m5,web,reservation,{term},3,west,m5,large,5,,",
    ],
    usage: [
      "{hour(0)},ads,west,m5,large,4",
      "{hour(0)},web,west,m5,large,2",
      "{hour(0)},web,east,c5,large,2",
      "{hour(0)},ads,east,c5,large,1",
    ],
  }

  expected = premium_charges([
    "ads,4.80,1.00,0.40,2.25,0.80,4.25,0.75,0.20", "web,3.60,0.00,1.20,1.00,0.00,1.75,0.60,0.45",
  ])

  expect_bill(input, expected, "--premium 25")
}

test "a premium isn't rounded to cents hour by hour" with scenarios {
  input = Input {
    commitments: ["w-m5,web,reservation,{term},0.5,west,m5,large,1,,"],
    usage: List.filled_by(10, at => "{hour(at)},ads,west,m5,large,0.08"),
  }

  expected = premium_charges([
    "ads,0.80,0.00,0.00,0.44,0.00,0.44,0.36,0.00", "web,0.00,0.00,0.00,0.00,4.60,4.56,0.00,0.04",
  ])

  expect_bill(input, expected, "--premium 10", hours: 10)
}

test "a borrower never pays more than list price, and its lender earns just what was paid"
    with scenarios {
  input = Input {
    commitments: ["central,finops,spend,{term},9.5,,,,,5,"],
    usage: ["{hour(0)},web,west,m5,large,10"],
  }

  expected = premium_charges([
    "finops,0.00,0.00,0.00,0.00,0.00,-0.50,0.00,0.50",
    "web,10.00,0.00,0.00,10.00,0.00,10.00,0.00,0.00",
  ])

  expect_bill(input, expected, "--premium 10")
}

test "a premium stops at list price for each row of a card" with scenarios {
  input = Input {
    rates: ["wide,west,m5,50", "wide,west,c5,5"],
    commitments: ["plan,fin,spend,{term},145,,,,,,wide"],
    usage: ["{hour(0)},web,west,m5,large,100", "{hour(0)},web,west,c5,large,100"],
  }

  expected = """
    team         list_cost  on_demand   own  borrowed  wasted    cost  borrowed_savings  premium_earned
    fin               0.00       0.00  0.00      0.00    0.00  -10.00              0.00           10.00
    web             200.00       0.00  0.00    155.00    0.00  155.00             45.00            0.00
    (all teams)     200.00       0.00  0.00    155.00    0.00  145.00             45.00           10.00

    """
  with_input(input, () => {
    expect bill("--rates rates.csv --premium 10", to: 1) == CommandResult { stdout: expected }
  })
}

test "a name like a formula has its whole row quoted, unless its cost is below zero"
    with scenarios {
  input = Input {
    commitments: ["central,=ops,spend,{term},3,,,,,25,"],
    usage: ["{hour(0)},+web,west,m5,large,4"],
  }

  expected = premium_charges([
    `"'+web","4.00","0.00","0.00","3.60","0.00","3.60","0.40","0.00"`,
    `"'=ops",0.00,0.00,0.00,0.00,0.00,-0.60,0.00,0.60`,
  ])

  expect_bill(input, expected, "--premium 20")
}

test "a name beside a cost below zero is still quoted, and can't run as a formula" with scenarios {
  (name, written) = each(("=1+1", `"'=1+1"`), (`"a,b"`, `"a,b"`), ("007", `"'007"`))
  input = Input {
    commitments: ["central,{name},spend,{term},3,,,,,25,"],
    usage: ["{hour(0)},web,west,m5,large,4"],
  }

  expected = premium_charges([
    "{written},0.00,0.00,0.00,0.00,0.00,-0.60,0.00,0.60",
    "web,4.00,0.00,0.00,3.60,0.00,3.60,0.40,0.00",
  ])

  expect_bill(input, expected, "--premium 20")
}
