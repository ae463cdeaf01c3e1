{
  "records": { "from": "2019-01-01", "to": "2026-12-31" },
  "before": "abroad",
  "had_exemption": false,
  "arrivals": ["2019-11-04", "2020-02-01", "2022-01-20", "2022-09-12", "2026-09-01"],
  "departures": ["2019-11-15", "2021-12-18", "2024-03-31"],
  "homes": [{ "from": "2021-01-01", "to": "2024-06-30" }]
}
