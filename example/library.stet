// Uses the library without the command: web reserves two large machines, and lends one to ads.
import /discounts { Commitment, Hour, Ledger, Machine, Period, Price, PriceList, Usage }

fn main() {
  start = Hour.read("2026-12-01T00:00:00Z") else panic("that's an hour")
  period = Period { start, end: Hour { number: start.number + 1 } }
  large = Machine { region: "west", family: "m5", size: "large" }

  var prices = PriceList.new()
  prices.add(Price { machine: large, units: 4, hourly_price: 1.00 })

  var ledger = Ledger.new(period, prices)
  ledger.add_commitment(Commitment {
    id: "web-m5",
    team: "web",
    term: period,
    hourly_fee: 1.20,
    benefit: :reservation(large, count: 2),
  })

  ledger.add_usage(Usage { hour: start, team: "web", machine: large, quantity: 1 })
  ledger.add_usage(Usage { hour: start, team: "ads", machine: large, quantity: 2 })

  for row in ledger.statement().teams {
    Console.print(
      "{row.team} owes {row.charge.cost}, and saved {row.charge.borrowed_savings} by borrowing"
    )
  }
}
