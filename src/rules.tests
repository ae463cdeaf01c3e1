import ./testing/samples { date, new_zealand, new_zealand_json }

test "New Zealand's rules are read" {
  expect new_zealand().presence
    == DayTest { more_than: 183, window: :months(12), backdate_to: :first_counted_day }
  expect new_zealand().absence.more_than == 325
}

test "a test that nobody could meet is refused" {
  text = new_zealand_json.utf8_lossy()
  expect json.decode_strict<Rules>(text.replace("325", "365")).absence.more_than == 365
  expect json.decode_strict<Rules>(text.replace("325", "366")) fails json.Error { .. }
  expect json.decode_strict<Rules>(text.replace("325", "-1")) fails json.Error { .. }
  expect json.decode_strict<Rules>(text.replace("12", "0")) fails json.Error { .. }
}

test "months follow the calendar" {
  year = Length.months(12)
  expect year.before(date("2024-02-29")) == date("2023-02-28")
  expect year.before(date("2025-02-28")) == date("2024-02-28")
  expect year.before(date("0000-12-31")) is none
  expect Length.days(365).before(date("2024-12-31")) == date("2024-01-01")
}

test "no stretch is longer than most_days" {
  length = Length.months(each(1..=25))
  for last in date("2023-01-01").through(date("2026-12-31")) {
    before = length.before(last) else panic("that's in the calendar")
    expect time.days_between(before, last) <= length.most_days()
  }
}
