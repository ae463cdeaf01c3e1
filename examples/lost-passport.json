{
  "records": { "from": "2023-01-01", "to": "2026-12-31" },
  "before": "abroad",
  "had_exemption": false,
  "arrivals": ["2023-03-01", "2025-02-10"],
  "departures": ["2023-05-31"],
  "missing_records": [{ "from": "2023-08-01", "to": "2024-01-31" }]
}
