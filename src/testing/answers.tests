// Gets the real code's answers, in the forms that tests compare.
import time { Date }
import ../bases { Basis }
import ../exemption { Exemption, Grant }
import ../findings { Finding }
import ../readings { Status }
import ../report { report }
import ../residence { Assessment, assess, assess_as_at }
import ../rules { Rules }
import ../traveler { Contradiction, Traveler }
import ./model { Change }
import ./samples { date }

// The assessment, or none for a traveler whom the model refuses. Then `assess` has to refuse too.
pub fn assess_unless_too_recent(rules: Rules, traveler: Traveler) -> Assessment? {
  if not model.is_too_recent(rules, traveler) { return assess(rules, traveler) }

  expect assess(rules, traveler) fails Contradiction.recent_last_resident
  none
}

pub fn report_for(rules: Rules, traveler: Traveler, as_at: Str? = none) -> Text {
  day = as_at else return report(rules, assess(rules, traveler))
  report(rules, assess_as_at(rules, traveler, date(day)))
}

pub fn status_on(assessment: Assessment, day: Date) -> Status {
  [period] =
    assessment.periods.filter(each => each.span.has(day)) else panic("a day has one status")
  period.status
}

pub fn opening_on(assessment: Assessment, day: Date) -> Date? {
  assessment.open_days.first_where(open => open.span.has(day))?.as_soon_as
}

// The model has no `may_be_withdrawn`, which later_travel.tests checks.
pub fn exemption_without_warning(assessment: Assessment) -> Exemption? {
  some(:granted(grant)) = assessment.exemption else return assessment.exemption
  Exemption.granted(Grant { ..grant, may_be_withdrawn: false })
}

pub fn change_of(finding: Finding) -> Change {
  Change {
    met_on: finding.window.to,
    makes_resident: finding.test is :presence,
    window_from: finding.window.from,
    count: finding.count,
    effective: finding.effective,
  }
}

pub fn basis_on(assessment: Assessment, day: Date) -> Basis {
  [row] = assessment.tax_years.flat_map(year => year.rows.filter(each => each.span.has(day)))
    else panic("a day is in one row of one year")
  row.basis
}
