#!/bin/sh
# A run only compares the two simulations on its featured policy. This compares every row of a
# study, which is swept, with the same row from a study that's too small to be.
set -eu

# Prints the rows of "Every policy", without the marker or the padding.
rows() {
  "$PROGRAM" "$(dirname "$0")/../examples/$example.json" \
    --grants 1-20 --years 2 --trials 33 --min-success 0 --all "$@" > report
  sed '1,/^Every policy/d' report | sed -e 1d -e 's/^>/ /' -e 's/  */ /g'
}

example=maple-street

# The last cap is the highest plenty, so it's played as none.
rows --dues 0,3,60 --caps none,8,14,30 | sort > swept
for dues in 0 3 60; do
  for cap in none 8 14 30; do rows --dues "$dues" --caps "$cap"; done
done | sort > general

[ "$(wc -l < swept)" -eq 186 ] || { echo "expected 186 policies, but got: $(cat swept)"; exit 1; }
diff swept general

# Some families are over the first cap today, and the last cuts the largest top-up short.
example=seized-up
rows --top-ups 0,7,27 --levies 2 --dues 3 --caps none,5,14,30 | sort > swept
for one_off in --top-ups=0 --top-ups=7 --top-ups=27 --levies=2; do
  for cap in none 5 14 30; do rows "$one_off" --dues 3 --caps "$cap"; done
done | sort > general

[ "$(wc -l < swept)" -eq 236 ] || { echo "expected 236 policies, but got: $(cat swept)"; exit 1; }
diff swept general
