import ./testing/samples { date, new_zealand, span, traveler }

test "a twelve-month window follows leap years" {
  timeline = Timeline(new_zealand(), span("2024-01-01", "2025-12-31"))
  starts = timeline.tests(new_zealand()).presence.window_starts
  (last, first) = each(
    ("2024-01-01", "2023-01-02"),
    ("2024-02-28", "2023-03-01"),
    ("2024-02-29", "2023-03-01"),
    ("2025-02-28", "2024-02-29"),
    ("2025-03-01", "2024-03-02"),
  )
  expect timeline.date(starts[timeline.day(date(last))]) == date(first)
}

test "windows have to stay in the calendar" {
  expect Timeline(new_zealand(), span("0000-12-31", "2000-01-01")) fails BeyondCalendar {}
  expect Timeline(new_zealand(), span("2000-01-01", "9998-12-31")) fails BeyondCalendar {}

  widest = Timeline(new_zealand(), span("0001-01-01", "9998-12-30"))
  expect widest.date(0) == date("0000-01-01")
  expect widest.date(widest.size - 1) == date("9999-12-31")
}

test "spans may overlap, nest and run off the timeline" {
  timeline = Timeline(new_zealand(), span("2024-01-01", "2024-01-08"))
  covered = timeline.covered([
    span("2024-01-08", "2040-01-01"),
    span("2024-01-04", "2024-01-04"),
    span("2024-01-03", "2024-01-06"),
    span("1990-01-01", "2024-01-01"),
    span("2050-01-01", "2050-01-02"),
  ])
  expect covered[timeline.first..timeline.end] == [true, false, true, true, true, true, false, true]
}

test "each day gets the entry for its crossings" {
  facts = traveler(`
    "records": {"from": "2024-01-01", "to": "2024-01-05"}, "before": "abroad",
    "arrivals": ["2024-01-03", "2024-01-01", "2024-01-01"],
    "departures": ["2024-01-01", "2024-01-03", "2024-01-04"],
    "missing_records": [{"from": "2024-01-05", "to": "2024-01-05"}]
    `)
  timeline = Timeline(new_zealand(), facts.records)
  expected: List<Entry> = [
    :stated(:abroad),
    :arrived,
    :quiet,
    :round_trip,
    :departed,
    :marked(false),
    :future,
  ]
  expect timeline.entries(facts)[timeline.first - 1..timeline.end + 1] == expected
  expect timeline.entries(Traveler { ..facts, before: :unknown })[0] == :unknown_past
}
