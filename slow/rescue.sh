#!/bin/sh
# Runs README.md's rescue, with all 7,200 default policies. Run it as slow/study.sh says.
set -eu

report=$("$PROGRAM" "$(dirname "$0")/../examples/seized-up.json")

[ "$(echo "$report" | sed -n 3,6p)" = "\
Recommended: a top-up of 8 now, a newcomer's grant of 9 tokens, no dues and no cap.
A family enjoys 23.5 evenings out a year, which is 80.5% of its wishes.
This gives every kind of family 70% of its wishes or more.
The circle holds 111 tokens today, and would start with 447." ] || { echo 'the advice has changed'; exit 1; }
