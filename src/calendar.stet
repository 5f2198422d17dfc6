// Billing hours, and spans of them.
import time

const seconds_per_hour = 3600

// The hours of the years 0 to 9999, counted from the start of 1970.
pub type HourNumber = Int where -17_268_672 <= it <= 70_389_527

// An hour of UTC, written as the moment when it starts.
pub data Hour { number: HourNumber }

pub Hour is Ordered

pub Hour is Shown, FromText {
  misfit = "must be the start of an hour in UTC, such as 2026-12-01T09:00:00Z"

  fn text(self) -> Text {
    "{time.Timestamp.of(Moment.from_seconds(@number * seconds_per_hour))}"
  }

  fn read(text: Str) -> Hour? {
    moment = try time.parse(text)
    if moment != moment.round_down(1h) { return none }
    Hour { number: try HourNumber.of(moment.seconds() / seconds_per_hour) }
  }
}

// The hours from `start` up to `end`, which isn't one of them.
pub data Period { start: Hour, end: Hour } where start.number < end.number

// Returns none unless `end` is after `start`.
pub fn Period.of(start: Hour, end: Hour) -> Period? {
  if start.number < end.number { Period { start, end } } else { none }
}

pub fn Period.has(self, hour: Hour) -> Bool {
  // These are the hours that `hours_shared_with` counts, so a commitment covers just those that
  // it's paid for.
  claim Int(result) == count_in(self, hour.number, hour.number + 1)

  @start.number <= hour.number < @end.number
}

// Counts the hours from `start` up to `end` that are in the period, one at a time.
spec fn count_in(period: Period, start: Int, end: Int) -> Int {
  claim result == max(0, min(end, period.end.number) - max(start, period.start.number))
  decreases end - start

  if end <= start { return 0 }
  count_in(period, start, end - 1) + Int(period.start.number <= end - 1 < period.end.number)
}

pub fn Period.hours_shared_with(self, other: Period) -> Size {
  claim result == count_in(other, @start.number, @end.number)

  max(0, min(@end.number, other.end.number) - max(@start.number, other.start.number))
}

internal data MissingHours { count: Int, first: Hour }

// Returns the period's hours that aren't in `seen`, if there are any. It takes as long as `seen` is
// large, however long the period is.
internal fn Period.hours_missing_from(self, seen: Set<Int>) -> MissingHours? {
  claim (result is none) == every number in @start.number..@end.number { seen.has(number) }
  claim if result is some(missing) {
    @has(missing.first)
      and not seen.has(missing.first.number)
      and every earlier in @start.number..missing.first.number { seen.has(earlier) }
  }

  claim if result is some(missing) {
    missing.count == range_list(@start.number, @end.number).count(number => not seen.has(number))
  }

  (start, end) = (@start.number, @end.number)
  proof seen_or_missing(seen, start, end)
  for number in start..end {
    if not seen.has(number) {
      count = end - start - seen.count(other => start <= other < end)
      return MissingHours { count, first: Hour { number } }
    }
  }

  none
}

proof fn seen_or_missing(seen: Set<Int>, start: Int, end: Int) {
  require start <= end
  claim seen.count(other => start <= other < end)
      + range_list(start, end).count(number => not seen.has(number))
    == end - start
  decreases end - start

  if start == end { return }
  seen_or_missing(seen, start, end - 1)
  prove seen.count(other => start <= other < end)
    == seen.count(other => start <= other < end - 1) + Int(seen.has(end - 1))
}
