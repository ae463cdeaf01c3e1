{
  "presence": { "more_than": 183, "window": { "months": 12 }, "backdate_to": "first_counted_day" },
  "absence": { "more_than": 325, "window": { "months": 12 }, "backdate_to": "first_counted_day" },
  "exemption": { "non_resident_for": { "months": 120 }, "months": 48 },
  "tax_year_begins": { "month": 4, "day": 1 }
}
