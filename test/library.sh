#!/bin/sh
# Adds the library to another project, and runs README.md's example there.
# It starts in an empty folder.
set -eu
library=$(cd "$(dirname "$0")/.." && pwd)

stet new caller package empty
cd caller
stet add "$library" nz/tax_residence
cp "$library/examples/new-zealand.json" "$library/examples/consultant.json" .
sed -n '/^```stet$/,/^```$/p' "$library/README.md" | grep -v '^```' > caller.stet
cat > caller.tests <<'END'
import time { Date }
import nz/tax_residence { Basis, Standing, assess_as_at, report }

const rules: [u8] = embed "new-zealand.json"
const consultant: [u8] = embed "consultant.json"

expect resident_days(rules.utf8_lossy(), consultant.utf8_lossy()) == 1701

test "the tax years can be read" {
  facts = json.decode_strict<Traveler>(consultant)
  year = assess(json.decode_strict<Rules>(rules), facts).tax_years[1]
  expect year.standing == Standing.final
  expect year.rows.map(row => row.basis) == [Basis.non_resident, Basis.exempt]
}

test "an earlier date can be asked for" {
  new_zealand = json.decode_strict<Rules>(rules)
  filed = Date { year: 2020, month: 7, day: 7 }
  assessment = assess_as_at(new_zealand, json.decode_strict<Traveler>(consultant), filed)
  expect assessment.periods.map(period => period.span.to) == [filed]
  expect report(new_zealand, assessment).starts_with("As at 2020-07-07\n\nResidence periods\n")
}
END
stet test
