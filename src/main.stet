// The command: reads three CSV files into a Ledger, and prints its statement.
import cli
import io
import system
import ./calendar { Hour, Period }
import ./csv_files { for_each_row }
import ./ledger { Ledger }
import ./prices { PriceList }
import ./report
import ./rows { CommitmentRow, PriceRow, UsageRow }

// Applies a company's prepaid commitments to its teams' hourly usage, and prints each team's cost.
data Options {
  prices: cli.File,       // CSV of list prices
  commitments: cli.File,  // CSV of commitments
  usage: cli.File,        // CSV of hourly usage
  from: Hour,             // the first hour to bill, such as 2026-12-01T00:00:00Z
  to: Hour,               // the hour after the last one to bill
  csv: Bool,              // print CSV instead of a table
} where from.number < to.number, "--to must be after --from"

Options is cli.Cli { from as "--from HOUR", to as "--to HOUR" }

fn read_ledger(options: Options) -> Ledger {
  var prices = PriceList.new()
  for_each_row(options.prices.path(), (row: PriceRow) => prices.add(row.price()))

  period = Period { start: options.from, end: options.to }
  var ledger = Ledger.new(period, prices), left_out = 0
  for_each_row(options.commitments.path(), (row: CommitmentRow) => {
    ledger.add_commitment(row.commitment())
  })

  for_each_row(options.usage.path(), (row: UsageRow) => {
    if period.has(row.hour) { ledger.add_usage(row.usage()) } else { left_out += 1 }
  })

  if left_out > 0 {
    Log.line("discounts: usage rows outside the period, and not billed: {left_out}")
  }

  ledger
}

fn main() -> u8 {
  options = cli.read<Options>("discounts") catch e { return cli.report(e) }
  ledger = read_ledger(options) catch e {
    return match e {
      csv_files.BadLine(bad) => io.report(1, "discounts: {system.unquoted_line("{bad}")}")
      io.Error(reason) => io.report(2, "discounts: {reason}")
    }
  }

  statement = ledger.statement()
  output = if options.csv { report.as_csv(statement) } else { report.as_table(statement) }
  io.with_stdout(print => print(output)) catch e {
    return io.report(3, "discounts: the output is incomplete: {e}")
  }

  0
}
