// Turns arrivals and departures into periods of tax residence. This is all that other projects see.

pub module

import time { Date }
import ./src/bases
import ./src/day_counts
import ./src/exemption
import ./src/findings
import ./src/readings
import ./src/report as reports
import ./src/residence
import ./src/rules as rule_types
import ./src/tax_years
import ./src/timeline
import ./src/traveler as travelers
import ./src/whereabouts

pub type Months = rule_types.Months

pub type Days = rule_types.Days

// What the officer supplies.
pub type Rules = rule_types.Rules
pub type DayTest = rule_types.DayTest
pub type Length = rule_types.Length
pub type Backdate = rule_types.Backdate
pub type ExemptionRule = rule_types.ExemptionRule
pub type YearStart = rule_types.YearStart
pub type Traveler = travelers.Traveler
pub type Before = travelers.Before
pub type Home = travelers.Home
pub type Span = travelers.Span

// What she gets back.
pub type Assessment = residence.Assessment
pub type Period = residence.Period
pub type Status = readings.Status
pub type DayCounts = residence.DayCounts
pub type Finding = findings.Finding
pub type TestKind = day_counts.TestKind
pub type Assumption = findings.Assumption
pub type UnknownDays = residence.UnknownDays
pub type Gap = whereabouts.Gap
pub type OpenDays = residence.OpenDays
pub type Exemption = exemption.Exemption
pub type Grant = exemption.Grant
pub type TaxYear = tax_years.TaxYear
pub type Standing = tax_years.Standing
pub type YearRow = tax_years.YearRow
pub type Basis = bases.Basis

// Why an assessment is refused.
pub type Contradiction = travelers.Contradiction
pub type BeyondCalendar = timeline.BeyondCalendar

// Assesses the days that the records cover, as they stand at the end of the last one.
pub fn assess(rules: Rules, traveler: Traveler) -> Assessment fails Contradiction | BeyondCalendar {
  residence.assess(rules, traveler)
}

// Assesses the days up to and including `date`. Later crossings only show whether one was lost. A
// date that's outside the records is refused with `Contradiction.outside_records`.
pub fn assess_as_at(rules: Rules, traveler: Traveler, date: Date) -> Assessment
    fails Contradiction | BeyondCalendar {
  residence.assess_as_at(rules, traveler, date)
}

// Writes an assessment by these rules for the officer to read.
pub fn report(rules: Rules, assessment: Assessment) -> Text { reports.report(rules, assessment) }
