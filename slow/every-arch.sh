#!/bin/sh
# Runs the tests that sample the arches on all 64,884 that land at the charted crevasses. It takes 8
# minutes or so, and the gate leaves it out. Run it after changing the rules, crevasses or fold.
set -e
copy=$(mktemp -d)
trap 'rm -rf "$copy"' EXIT
cd "$(dirname "$0")/.."
git ls-files | tar -c -T - | tar -x -C "$copy"
cd "$copy"

# A test can't read a setting, so this changes the limits in a copy.
grep -q '^const sample_size = ' site/src/plain.tests
sed -i.old 's/^const sample_size = .*/const sample_size = 1_000_000/' site/src/plain.tests
sed -i.old 's/set_time_limit(120s)/set_time_limit(10m)/' site/src/*.tests
stet test site/src --thorough --only sample
