// Decides what the command says about input that it accepts, but that may make the bill wrong.
import ./calendar { Hour, MissingHours, Period }
import ./csv_files { SpanningRows }
import ./ledger { Ledger }

pub type Warning =
  | rows_outside_period(count: Int)
  | hours_without_rows(MissingHours)
  | unpriced_card(name: Text)
  | rows_span_lines(SpanningRows)

pub Warning is Shown {
  fn text(self) -> Text {
    match self {
      :rows_outside_period(count) => "usage rows outside the period, and not billed: {count}"
      :hours_without_rows(hours) =>
        "hours with no usage rows: {hours.count}, the first {hours.first}"
      :unpriced_card(name) => "no row of rate card {name} has a price"
      :rows_span_lines(rows) => {
        "{rows.file}:{rows.first_line}: rows that span lines, starting with this one: {rows.count}"
      }
    }
  }
}

// The warnings of one run, in the order in which they're printed.
pub type Warnings { pub readonly found: List<Warning> = [] }

pub fn Warnings.new() -> Warnings { Warnings {} }

// Warns of a file's rows that span lines, since two stray quotes make one cell of all the rows
// between them. A file that's given for two options gets one warning.
pub fn Warnings.check_file(edit self, spanning: SpanningRows?) {
  if spanning is some(rows) { _ = @found.push_unique(:rows_span_lines(rows)) }
}

// Warns of the cards that can cover nothing, once the ledger has all of its commitments.
pub fn Warnings.check_cards(edit self, ledger: Ledger) {
  for name in unpriced_cards(ledger) { @found.push(:unpriced_card(name)) }
}

// Warns of usage that's outside the period, and of the period's hours that have none.
pub fn Warnings.check_hours(edit self, hours: UsageHours) {
  if hours.rows_outside > 0 { @found.push(:rows_outside_period(hours.rows_outside)) }
  if hours.period.hours_missing_from(hours.seen) is some(missing) {
    @found.push(:hours_without_rows(missing))
  }
}

// The hours of the usage file's rows. The ledger can't say which hours had rows, since it keeps no
// usage that costs nothing.
pub type UsageHours { period: Period, seen: Set<Int> = Set(), rows_outside: Int = 0 }

pub fn UsageHours.new(period: Period) -> UsageHours { UsageHours { period } }

pub fn UsageHours.add_row(edit self, hour: Hour) {
  if @period.has(hour) { _ = @seen.add(hour.number) } else { @rows_outside += 1 }
}

// Returns the cards that a commitment in force names, but that can cover nothing, in name order.
fn unpriced_cards(ledger: Ledger) -> List<Text> {
  claim every name: Text {
    result.has(name)
      == (ledger.cards.find(name) is some(number)
        and ledger.holdings.any(holding => holding.reach == :card(number))
        and ledger.cards.is_unpriced(name, ledger.prices))
  }

  var in_force = Set<Size>()
  for at, holding in ledger.holdings {
    invariant every number: Size {
      in_force.has(number) == ledger.holdings[..at].any(done => done.reach == :card(number))
    }

    if holding.reach is :card(number) { _ = in_force.add(number) }
  }

  ledger.cards.unpriced_among(in_force, ledger.prices)
}
