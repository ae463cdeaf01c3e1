#!/bin/sh
# Adds the library to another project, and runs README.md's example there.
# It starts in an empty folder.
set -eu
library=$(cd "$(dirname "$0")/.." && pwd)

stet new caller package empty
cd caller
stet add "$library" nz/tax_residence
cp "$library/examples/new-zealand.json" "$library/examples/consultant.json" .
sed -n '/^```stet$/,/^```$/p' "$library/README.md" | grep -v '^```' > caller.stet
cat > caller.tests <<'END'
import nz/tax_residence { Basis, Standing }

const rules: [u8] = embed "new-zealand.json"
const consultant: [u8] = embed "consultant.json"

expect resident_days(rules.utf8_lossy(), consultant.utf8_lossy()) == 1701

test "the tax years can be read" {
  facts = json.decode_strict<Traveler>(consultant)
  year = assess(json.decode_strict<Rules>(rules), facts).tax_years[1]
  expect year.standing == Standing.final
  expect year.rows.map(row => row.basis) == [Basis.non_resident, Basis.exempt]
}
END
stet test
