expect Hour.read("1970-01-02T01:00:00Z") == Hour { number: 25 }
expect Hour.read("1970-01-01T05:30:00+05:30") == Hour { number: 0 }
expect Hour.read("1969-12-31T23:00:00Z") == Hour { number: -1 }

test "only the start of an hour is an hour" {
  text = each(
    "2026-12-01",
    "2026-12-01T09:00:00",
    "2026-12-01T09:30:00Z",
    "2026-12-01T09:00:00.5Z",
    "2026-12-01T09:00:00+05:30",
    "",
  )

  expect Hour.read(text) is none
}

test "an hour reads back as it's printed" (hour: Hour) { expect Hour.read("{hour}") == hour }

test "the first and last hours" {
  text = each("0000-01-01T00:00:00Z", "9999-12-31T23:00:00Z")
  expect Hour.read(text).map(hour => "{hour}") == text
}

test "two periods share the hours that both have" {
  a = Period.of(Hour { number: each(0..4) }, Hour { number: each(0..5) }) else return
  b = Period.of(Hour { number: each(0..4) }, Hour { number: each(0..5) }) else return
  hours = List.filled_by(6, number => Hour { number })
  expect a.hours_shared_with(b) == hours.count(hour => a.has(hour) and b.has(hour))
}

test "the longest period misses all of its hours but those that were seen" {
  (start, end) = (Hour { number: -17_268_672 }, Hour { number: 70_389_527 })
  expect Period { start, end }.hours_missing_from(Set.of([0, start.number, end.number]))
    == MissingHours { count: 87_658_197, first: Hour { number: start.number + 1 } }
}
