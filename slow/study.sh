#!/bin/sh
# Runs a thorough study of a large circle, which is the load that the program is tuned on. It takes
# minutes on the development build that test/ gets, so run it by hand:
#   stet build && time PROGRAM=tmp/main slow/study.sh
set -eu

report=$("$PROGRAM" "$(dirname "$0")/../examples/large-circle.json" \
  --grants 1-30 --dues 0-6 --caps none,15,20,25,30 --trials 500 --years 10 --all)

# The checksum is of what the program printed before it was tuned.
[ "$(echo "$report" | cksum)" = '3900641079 74904' ] || { echo 'the report has changed'; exit 1; }
