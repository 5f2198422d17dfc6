// The command: reads CSV files into a Ledger, and prints its statement.
import cli
import io
import system
import ./calendar { Hour, Period }
import ./cards { RateCards }
import ./csv_files { for_each_row }
import ./inputs { Premium }
import ./ledger { Ledger }
import ./prices { PriceList }
import ./report
import ./rows { CommitmentRow, PriceRow, RateRow, UsageRow }
import ./warnings { UsageHours, Warnings }

// Applies a company's prepaid commitments to its teams' hourly usage, and prints each team's cost.
data Options {
  prices: cli.File,       // CSV of list prices
  commitments: cli.File,  // CSV of commitments
  usage: cli.File,        // CSV of hourly usage
  rates: cli.File?,       // CSV of rate cards, for the commitments that name one
  from: Hour,             // the first hour to bill, such as 2026-12-01T00:00:00Z
  to: Hour,               // the hour after the last one to bill
  premium: Premium?,      // what borrowers pay lenders on top, from 0 to 100, up to list price
  csv: Bool,              // print CSV instead of a table
} where from.number < to.number, "--to must be after --from"

Options is cli.Cli {
  from as "--from HOUR", to as "--to HOUR", premium as "--premium PERCENT"
}

fn read_ledger(options: Options, edit warnings: Warnings) -> Ledger {
  var prices = PriceList.new()
  warnings.check_file(
    for_each_row(options.prices.path(), (row: PriceRow) => prices.add(row.price()))
  )

  var cards = RateCards.new()
  if options.rates is some(file) {
    warnings.check_file(for_each_row(file.path(), (row: RateRow) => cards.add(row.rate())))
  }

  period = Period { start: options.from, end: options.to }
  var ledger = Ledger.new(period, prices, cards)
  warnings.check_file(
    for_each_row(
      options.commitments.path(),
      (row: CommitmentRow) => ledger.add_purchase(row.purchase()),
      optional: ["rate_card"],
    )
  )

  warnings.check_cards(ledger)

  var hours = UsageHours.new(period)
  warnings.check_file(for_each_row(options.usage.path(), (row: UsageRow) => {
    hours.add_row(row.hour)
    if period.has(row.hour) { ledger.add_usage(row.usage()) }
  }))

  warnings.check_hours(hours)
  ledger
}

fn main() -> u8 {
  options = cli.read<Options>("discounts", reject_repeats: true) catch e { return cli.report(e) }
  var warnings = Warnings.new()
  ledger = read_ledger(options, edit warnings) catch e {
    return match e {
      csv_files.BadLine(bad) => io.report(1, "discounts: {system.unquoted_line("{bad}")}")
      io.Error(reason) => io.report(2, "discounts: {reason}")
    }
  }

  for warning in warnings.found { Log.line("discounts: {system.unquoted_line("{warning}")}") }

  statement = ledger.statement_with_premium(options.premium else 0)
  columns = report.columns(has_premium: options.premium is not none)
  output = if options.csv {
    report.as_csv(statement, columns)
  } else {
    report.as_table(statement, columns)
  }

  io.with_stdout(print => print(output)) catch e {
    return io.report(3, "discounts: the output is incomplete: {e}")
  }

  0
}
