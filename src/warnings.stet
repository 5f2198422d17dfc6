// What the command says about input that it accepts, but that may make the bill wrong.
import ./calendar { MissingHours }

pub type Warning =
  | rows_outside_period(count: Int)
  | hours_without_rows(MissingHours)
  | unpriced_card(name: Text)
  | rows_span_lines(file: Text, first_line: Int, count: Int)

pub Warning is Shown {
  fn text(self) -> Text {
    match self {
      :rows_outside_period(count) => "usage rows outside the period, and not billed: {count}"
      :hours_without_rows(hours) =>
        "hours with no usage rows: {hours.count}, the first {hours.first}"
      :unpriced_card(name) => "no row of rate card {name} has a price"
      :rows_span_lines(file, line, count) => {
        "{file}:{line}: rows that span lines, starting with this one: {count}"
      }
    }
  }
}
