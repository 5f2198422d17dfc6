fn purchase(kind: Str, rest: Str, card: Str = "", end: Str = "1970-01-01T05:00:00Z") -> Purchase {
  header = "id,team,kind,start,end,hourly_fee,region,family,size,count,discount_percent,rate_card"
  row = "c1,web,{kind},1970-01-01T02:00:00Z,{end},1.5,{rest},{card}"
  csv.decode<CommitmentRow>("{header}\n{row}\n", ',')[0].purchase()
}

test "each kind of commitment" {
  term = Period { start: Hour { number: 2 }, end: Hour { number: 5 } }
  flat = Commitment { id: "c1", team: "web", term, hourly_fee: 1.5, benefit: :spend(27.5) }
  expect purchase("spend", ",,,,27.5") == :plain(flat)

  large = Machine { region: "west", family: "m5", size: "large" }
  expect purchase("reservation", "west,m5,large,3,")
    == :plain(Commitment { ..flat, benefit: :reservation(large, 3) })

  expect purchase("spend", ",,,,", card: "wide")
    == :on_card(CardCommitment { id: "c1", team: "web", term, hourly_fee: 1.5, card: "wide" })
}

test "a commitment has the cells of its own kind, and no others" {
  expect purchase(
    "reservation",
    each("west,m5,large,,", ",m5,large,3,", "west,m5,large,3,20"),
  ) fails Mistake.bad_reservation
}

test "a spend commitment can't be tied to a machine" {
  expect purchase("spend", each(",,,,", "west,,,,20", ",m5,,,20")) fails Mistake.bad_spend
}

test "a card is only for a spend commitment that has no discount or machine of its own" {
  expect purchase(
    "spend",
    each(",,,,20", ",,,,0", "west,,,,", ",,,3,"),
    card: "wide",
  ) fails Mistake.bad_spend
  expect purchase(
    "reservation",
    each("west,m5,large,3,", ",,,,"),
    card: "wide",
  ) fails Mistake.bad_reservation
}

test "a commitment lasts at least an hour" {
  expect purchase("spend", ",,,,20", end: "1970-01-01T02:00:00Z") fails Mistake.empty_term
}

test "a discount is from 0 up to 100" {
  expect purchase("spend", each(",,,,100", ",,,,-1")) fails csv.RecordError { .. }
}
