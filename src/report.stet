// Writes an assessment for the officer to read.
import time
import unicode { Align }
import ./bases { Basis }
import ./exemption { Exemption, Grant }
import ./findings { Finding }
import ./readings { Status }
import ./residence { Assessment, OpenDays, Period, UnknownDays }
import ./rules { Rules }
import ./tax_years { Standing, TaxYear }
import ./traveler { Span }
import ./whereabouts { Gap }

pub fn report(rules: Rules, assessment: Assessment) -> Text {
  var sections: List<Text> = [
    section("Residence periods", periods_table(assessment.periods) + home_note(assessment)),
    section("Day tests met", findings_table(rules, assessment.findings)),
  ]
  if assessment.exemption is some(outcome) {
    sections.push(section("Newcomer exemption", exemption_lines(outcome, assessment)))
  }

  unknown = unknown_past_note(assessment) + unknown_days_table(assessment.unknown_days)
  if not unknown.is_empty() { sections.push(section("Unknown days", unknown)) }

  reclassifiable = open_days_table(assessment.open_days) + uncertainty_note(assessment)
  sections.push(section("Days that could still be reclassified", reclassifiable))
  if not assessment.tax_years.is_empty() {
    sections.push(section("Tax years", tax_years_table(assessment.tax_years)))
  }

  if assessment.as_at is some(date) { sections.insert(0, "As at {date}\n") }

  sections.join("\n")
}

fn section(title: Str, body: Str) -> Text {
  if body.is_empty() { return "{title}\n  None.\n" }
  "{title}\n" + body.lines().map(line => "  {line}\n").join("")
}

fn periods_table(periods: [Period]) -> Text {
  header: List<Text> = ["Dates", "Status", "Days", "Present", "Absent", "Unknown", "With home"]
  rows = periods.map(period => {
    days = period.days
    counts = [period.span.days(), days.present, days.absent, days.unknown, days.with_home]
    [dates(period.span), status_name(period.status)] + counts.map(count => "{count}")
  })

  unicode.format_table([header] + rows, [:left, :left, :right, :right, :right, :right, :right])
}

fn findings_table(rules: Rules, findings: [Finding]) -> Text {
  if findings.is_empty() { return "" }

  var rows: List<List<Text>> = [["Met on", "Count", "Window", "Outcome"]]
  for finding in findings {
    (counted, threshold, outcome) = match finding.test {
      :presence => ("present", rules.presence.more_than, "resident")
      :absence => ("absent", rules.absence.more_than, "non-resident")
    }

    var row: List<Text> = [
      "{finding.window.to}",
      "{finding.count} {counted} > {threshold}",
      dates(finding.window),
      "{outcome} from {finding.effective}",
    ]
    if finding.assuming is some(assumed) { row.push("if {assumed.name} on all unknown days") }
    rows.push(row)
  }

  unicode.format_table(rows, [])
}

fn home_note(assessment: Assessment) -> Text {
  if assessment.periods.all(period => period.days.with_home == 0) { return "" }
  "A day with a permanent home is resident, whatever the day tests say.\n"
}

fn exemption_lines(outcome: Exemption, assessment: Assessment) -> Text {
  match outcome {
    :granted(grant) => grant_lines(grant, assessment)
    :uncertain(earliest) =>
      "Uncertain: it may have begun on {earliest} or later, depending on missing records."
    :granted_before(until) => "Granted before the records, until {until} at the latest."
    :already_used => "Not granted: the traveler has had it before."
    :not_eligible =>
      "Not granted: no residence has begun after a long enough time as a non-resident."
  }
}

fn grant_lines(grant: Grant, assessment: Assessment) -> Text {
  var text = "Granted from {grant.from} to "
  text.add(
    if grant.earliest_end == grant.latest_end {
      "{grant.latest_end}.\n"
    } else {
      "a day between {grant.earliest_end} and {grant.latest_end}, depending on missing records.\n"
    }
  )

  if assessment.periods.all(period => period.span.to < grant.latest_end) {
    text.add("It ends sooner if residence does.\n")
  }

  if assessment.open_days.any(open => time.days_between(grant.latest_end, open.span.from) <= 1) {
    text.add("Its dates may move if days are reclassified.\n")
  }

  if grant.may_be_withdrawn { text.add("It may be withdrawn if days are reclassified.\n") }

  text
}

fn unknown_past_note(assessment: Assessment) -> Text {
  first_day = assessment.unknown_before else return ""
  "Travel before {first_day} is unknown.\n"
}

fn unknown_days_table(stretches: [UnknownDays]) -> Text {
  rows = stretches.map(unknown => span_cells(unknown.span) + [explanation(unknown.gap)])
  unicode.format_table(rows, [:left, :right])
}

fn open_days_table(stretches: [OpenDays]) -> Text {
  rows = stretches.map(open => {
    new_status = status_name(if open.status is :resident { :non_resident } else { :resident })
    span_cells(open.span) + ["could become {new_status}, as soon as {open.as_soon_as}"]
  })

  unicode.format_table(rows, [:left, :right])
}

fn uncertainty_note(assessment: Assessment) -> Text {
  if assessment.periods.all(period => period.status is not :uncertain) { return "" }
  "Any uncertain period could change when the missing records are found.\n"
}

fn tax_years_table(years: [TaxYear]) -> Text {
  var rows: List<List<Text>> = [["Year ending", "Dates", "Basis", "Days", "Standing"]]
  for year in years {
    for at, row in year.rows {
      cells: List<Text> = [dates(row.span), basis_name(row.basis), "{row.span.days()}"]
      if at == 0 {
        rows.push(["{year.span.to}"] + cells + [standing_name(year.standing)])
      } else {
        rows.push([""] + cells)
      }
    }
  }

  unicode.format_table(rows, [:left, :left, :left, :right])
}

fn standing_name(standing: Standing) -> Text {
  match standing {
    :incomplete => "incomplete"
    :open_until(date) => "open until {date}"
    :uncertain => "uncertain"
    :final => "final"
  }
}

fn span_cells(span: Span) -> List<Text> { [dates(span), span.days().with_noun("day", "days")] }

fn dates(span: Span) -> Text { "{span.from} to {span.to}" }

table status_name(status: Status) -> Text {
  :resident     => "resident"
  :non_resident => "non-resident"
  :uncertain    => "uncertain"
}

table basis_name(basis: Basis) -> Text {
  :outside_records => "outside the records"
  :non_resident    => "non-resident"
  :uncertain       => "uncertain"
  :resident        => "resident"
  :exempt          => "resident, exempt"
  :may_be_exempt   => "resident, may be exempt"
}

table explanation(gap: Gap) -> Text {
  :missing_arrival    => "an arrival is missing"
  :missing_departure  => "a departure is missing"
  :incomplete_records => "the records are marked as missing"
  :no_evidence        => "no crossing shows where the traveler was"
}
