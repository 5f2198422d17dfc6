// Runs the real command on a simulated machine. Every test of the command goes through here. Those
// about cards are in card_bills.tests, those about premiums in premium_bills.tests, those about
// warnings in doubtful_bills.tests, and the rest in main.tests.
import server/scenarios { CommandResult, run_command, write_file }
import ./main

pub const prices_header = "region,family,size,units,hourly_price"
pub const rates_header = "rate_card,region,family,discount_percent"
pub const usage_header = "hour,team,region,family,size,quantity"

pub const commitments_header =
  "id,team,kind,start,end,hourly_fee,region,family,size,count,discount_percent,rate_card"

const charges_header = "team,list_cost,on_demand,own,borrowed,wasted,cost,borrowed_savings"

// The start and end of a commitment that's in force for all of 1 December.
pub const term = "2026-12-01T00:00:00Z,2026-12-02T00:00:00Z"

// Returns the start of this hour of 1 December.
pub fn hour(number: Int) -> Text { "2026-12-01T{number.zero_pad(2)}:00:00Z" }

pub fn with_header(header: Str, rows: [Text]) -> Text { "{header}\n{rows.join("\n")}\n" }

// The rows of each input file.
pub data Input {
  prices: List<Text> = [
    "west,m5,large,4,1", "west,m5,xlarge,8,2", "west,c5,large,4,1", "west,t2,free,1,0",
    "east,m5,large,4,1", "east,c5,large,4,0.8",
  ],
  rates: List<Text> = [],
  commitments: List<Text> = [],
  usage: List<Text> = [],
}

pub fn write_files(input: Input) {
  write_file("prices.csv", with_header(prices_header, input.prices))
  write_file("rates.csv", with_header(rates_header, input.rates))
  write_file("commitments.csv", with_header(commitments_header, input.commitments))
  write_file("usage.csv", with_header(usage_header, input.usage))
}

// Runs a test on a machine that has these files.
pub fn with_input(input: Input, scene: fn()) {
  scenarios.run(main.main, autostart: false, () => {
    write_files(input)
    scene()
  })
}

// The files of the examples in README.md.
pub const prices_csv: [u8] = embed "../example/prices.csv"
pub const commitments_csv: [u8] = embed "../example/commitments.csv"
pub const usage_csv: [u8] = embed "../example/usage.csv"
pub const rates_csv: [u8] = embed "../example/card/rates.csv"
pub const card_commitments_csv: [u8] = embed "../example/card/commitments.csv"

// Runs a test on a machine that has the files of the first example.
pub fn with_example(scene: fn()) {
  with_input(Input {}, () => {
    write_file("prices.csv", prices_csv)
    write_file("commitments.csv", commitments_csv)
    write_file("usage.csv", usage_csv)
    scene()
  })
}

// Runs a test on a machine that has the files of the example with a card.
pub fn with_card_example(scene: fn()) {
  with_example(() => {
    write_file("commitments.csv", card_commitments_csv)
    write_file("rates.csv", rates_csv)
    scene()
  })
}

// Every run needs these options. A test adds --rates if it wants the cards read.
pub const files = "--prices prices.csv --commitments commitments.csv --usage usage.csv"

// Bills these hours of 1 December, from the machine's files.
pub fn bill(options: Str = "", from: Int = 0, to: Int = 2) -> CommandResult {
  run_command("{files} --from {hour(from)} --to {hour(to)} {options}")
}

// Bills the first hours of 1 December from all four files, as CSV.
pub fn expect_bill(input: Input, expected: CommandResult, options: Str = "", hours: Int = 1) {
  with_input(input, () => {
    expect bill("--rates rates.csv --csv {options}", to: hours) == expected
  })
}

// Returns what --csv prints for these teams, with these warnings.
pub fn charges(rows: [Text], warnings: [Text] = []) -> CommandResult {
  CommandResult { stdout: with_header(charges_header, rows), stderr: messages(warnings) }
}

// Returns what --csv prints for these teams with --premium.
pub fn premium_charges(rows: [Text]) -> CommandResult {
  CommandResult { stdout: with_header("{charges_header},premium_earned", rows) }
}

pub fn refused(message: Text, exit_code: u8 = 1) -> CommandResult {
  CommandResult { exit_code, stderr: messages([message]) }
}

// Returns these lines as the command writes them to standard error.
pub fn messages(lines: [Text]) -> Text { lines.map(line => "discounts: {line}\n").join("") }
