#!/usr/bin/env python3
# Runs the built program on the longest records that the calendar allows under New Zealand's rules,
# with a round trip on every day of every second year, and thousands of long, overlapping homes.
import json
import os
import re
import subprocess
from datetime import date, timedelta
from pathlib import Path

rules = Path(__file__).parent.parent / "examples" / "new-zealand.json"
visits = [
    (date(year, 1, 1) + timedelta(day)).isoformat()
    for year in range(2, 8000, 2)
    for day in range(date(year, 12, 31).timetuple().tm_yday)
]
traveler = {
    "records": {"from": "0001-01-01", "to": "9998-12-30"},
    "before": "abroad",
    "had_exemption": False,
    "arrivals": visits,
    "departures": visits[::-1],
    "homes": [{"from": "9000-01-01"}] * 50_000,
}
Path("traveler.json").write_text(json.dumps(traveler))


def run(*options):
    command = [os.environ["PROGRAM"], rules, "traveler.json", *options]
    return subprocess.run(command, check=True, capture_output=True, text=True, timeout=50).stdout


report = run()
earlier_sections, tax_years = report.split("\nTax years\n")
rows = [line.split() for line in earlier_sections.splitlines()]
resident = [(row[0], row[2]) for row in rows if row[3:4] == ["resident"]]

years = [(f"{year:04}-01-01", f"{year:04}-12-31") for year in range(2, 8000, 2)]
assert resident == years + [("9000-01-01", "9998-12-30")], resident[:5]
assert "Granted from 0002-01-01 to 0002-12-31." in report

# Only a year's first row has five cells.
rows = [re.split(" {2,}", line.strip()) for line in tax_years.splitlines()[1:]]
standings = [(row[0], row[4]) for row in rows if len(row) == 5]
final = [(f"{year:04}-03-31", "final") for year in range(2, 9999)]
assert standings == [("0001-03-31", "incomplete"), *final, ("9999-03-31", "incomplete")]

rows = [row[1:4] if len(row) == 5 else row for row in rows]
assert [dates for dates, basis, _ in rows if basis == "resident, exempt"] == [
    "0002-01-01 to 0002-03-31",
    "0002-04-01 to 0002-12-31",
]
recorded_days = sum(int(days) for _, basis, days in rows if basis != "outside the records")
assert recorded_days == (date(9998, 12, 30) - date(1, 1, 1)).days + 1

assert run("--as-at", "9998-12-30") == "As at 9998-12-30\n\n" + report
