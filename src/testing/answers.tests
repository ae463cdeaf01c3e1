// Gets the real code's answers, in forms that can be compared with the model's.
import time { Date }
import ../bases { Basis }
import ../exemption { Exemption, Grant }
import ../findings { Finding }
import ../readings { Status }
import ../residence { Assessment, assess }
import ../rules { Rules }
import ../traveler { Contradiction, Traveler }
import ./model { Change }

// The assessment, or none for a traveler whom the model refuses. Then `assess` has to refuse too.
pub fn assess_unless_too_recent(rules: Rules, traveler: Traveler) -> Assessment? {
  if not model.is_too_recent(rules, traveler) { return assess(rules, traveler) }

  expect assess(rules, traveler) fails Contradiction.recent_last_resident
  none
}

pub fn status_on(assessment: Assessment, day: Date) -> Status {
  [period] =
    assessment.periods.filter(each => each.span.has(day)) else panic("a day has one status")
  period.status
}

pub fn opening_on(assessment: Assessment, day: Date) -> Date? {
  assessment.open_days.first_where(open => open.span.has(day))?.as_soon_as
}

// The model has no `may_be_withdrawn`, which later_travel.tests checks.
pub fn exemption_without_warning(assessment: Assessment) -> Exemption? {
  some(:granted(grant)) = assessment.exemption else return assessment.exemption
  Exemption.granted(Grant { ..grant, may_be_withdrawn: false })
}

pub fn change_of(finding: Finding) -> Change {
  Change {
    met_on: finding.window.to,
    makes_resident: finding.test is :presence,
    window_from: finding.window.from,
    count: finding.count,
    effective: finding.effective,
  }
}

pub fn basis_on(assessment: Assessment, day: Date) -> Basis {
  [row] = assessment.tax_years.flat_map(year => year.rows.filter(each => each.span.has(day)))
    else panic("a day is in one row of one year")
  row.basis
}
