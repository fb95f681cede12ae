#!/bin/sh
# A run only compares the two simulations on its featured policy. This compares every row of a
# study, which is swept, with the same row from a study that's too small to be.
set -eu

# Prints the rows of "Every policy", without the marker or the padding.
rows() {
  "$PROGRAM" "$(dirname "$0")/../examples/maple-street.json" \
    --grants 1-20 --years 2 --trials 33 --min-success 0 --all "$@" > report
  sed '1,/^Every policy/d' report | sed -e 1d -e 's/^>/ /' -e 's/  */ /g'
}

# The last cap is the highest plenty, so it's played as none.
rows --dues 0,3,60 --caps none,8,14,30 | sort > swept
for dues in 0 3 60; do
  for cap in none 8 14 30; do rows --dues "$dues" --caps "$cap"; done
done | sort > general

[ "$(wc -l < swept)" -eq 186 ] || { echo "expected 186 policies, but got: $(cat swept)"; exit 1; }
diff swept general
