fn commitment(kind: Str, rest: Str, end: Str = "1970-01-01T05:00:00Z") -> Commitment {
  header = "id,team,kind,start,end,hourly_fee,region,family,size,count,discount_percent"
  row = "c1,web,{kind},1970-01-01T02:00:00Z,{end},1.5,{rest}"
  csv.decode<CommitmentRow>("{header}\n{row}\n", ',')[0].commitment()
}

test "each kind of commitment" {
  expect commitment("spend", ",,,,27.5") == Commitment {
    id: "c1",
    team: "web",
    term: Period { start: Hour { number: 2 }, end: Hour { number: 5 } },
    hourly_fee: 1.5,
    benefit: :spend(27.5),
  }

  expect commitment("reservation", "west,m5,large,3,").benefit
    == :reservation(Machine { region: "west", family: "m5", size: "large" }, 3)
}

test "a commitment has the cells of its own kind, and no others" {
  expect commitment(
    "reservation",
    each("west,m5,large,,", ",m5,large,3,", "west,m5,large,3,20"),
  ) fails Mistake.bad_reservation
}

test "a spend commitment can't be tied to a machine" {
  expect commitment("spend", each(",,,,", "west,,,,20", ",m5,,,20")) fails Mistake.bad_spend
}

test "a commitment lasts at least an hour" {
  expect commitment("spend", ",,,,20", end: "1970-01-01T02:00:00Z") fails Mistake.empty_term
}

test "a discount is from 0 up to 100" {
  expect commitment("spend", each(",,,,100", ",,,,-1")) fails csv.RecordError { .. }
}
