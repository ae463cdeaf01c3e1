// What has been worked out about each day, by the time that the exemption is considered.
import time { Date }
import ./readings { Reading, Readings, Status }
import ./specs/taxpayer { Taxpayer }
import ./timeline { Timeline }
import ./traveler { Traveler }

// `statuses` and `openings` stop with the last assessed day. The others go on into the future.
pub data History {
  timeline: Timeline,
  statuses: [Status],
  openings: [Size?],
  has_home: [Bool],
  readings: read Readings,
} where statuses.size == timeline.end

pub spec fn History.taxpayer(self, traveler: Traveler) -> Taxpayer {
  Taxpayer {
    traveler,
    timeline: @timeline,
    statuses: @statuses,
    has_home: @has_home,
    if_absent: @readings.if_absent,
    if_present: @readings.if_present,
  }
}

// The first day from `start` on that the months could be counted from.
pub fn History.first_earned(self, reading: Reading, start: Size) -> Date? {
  for day in start..@timeline.end {
    if @earns_residence(reading, day) { return @timeline.date(day) }
  }

  none
}

// Whether the day has a home, or meets the presence test.
pub fn History.earns_residence(self, reading: Reading, day: Int) -> Bool {
  @has_home[day] or reading.verdicts[day]?.kind == :presence
}

// The earliest and latest last days of an exemption that's running on `start`, as it ends with the
// residence. An end on the eve of `start` means that it has no day left.
pub fn History.ends(self, start: Size, earliest_expiry: Date, latest_expiry: Date) -> (Date, Date) {
  may_end = @statuses[start..].find_where(status => status is not :resident)
  must_end = @statuses[start..].find_where(status => status is :non_resident)
  (@cut_short(earliest_expiry, start, may_end), @cut_short(latest_expiry, start, must_end))
}

// The expiry, or the last day of a residence of `resident_days` from `start` if that comes first.
fn History.cut_short(self, expiry: Date, start: Size, resident_days: Int?) -> Date {
  last = start + (resident_days else return expiry) - 1
  if last < @timeline.day(expiry) { @timeline.date(last) } else { expiry }
}

// The first day from `start` on that has another status, or `timeline.end` if none does.
pub fn History.next_other_than(self, status: Status, start: Size) -> Size {
  start + (@statuses[start..].find_where(other => other != status) else return @timeline.end)
}
