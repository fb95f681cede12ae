#!/bin/sh
# Runs README.md's rescue, with all 6,840 default policies. Run it as slow/study.sh says.
set -eu

report=$("$PROGRAM" "$(dirname "$0")/../examples/seized-up.json")

[ "$(echo "$report" | sed -n 3,6p)" = "\
Recommended: a top-up of 8 now, a newcomer's grant of 9 tokens, no dues and no cap.
A family enjoys 23.5 evenings out a year, which is 80.5% of its wishes.
This gives every kind of family 70% of its wishes or more.
The circle holds 111 tokens today, and would start with 447." ] || { echo 'the advice has changed'; exit 1; }

# This is README.md's plain policy, for the same circle with 9 more tokens a family.
report=$("$PROGRAM" "$(dirname "$0")/../examples/comfortable.json" --prefer-plain 1)

[ "$(echo "$report" | sed -n 3,7p)" = "\
Recommended: no top-up or levy, a newcomer's grant of 8 tokens, no dues and no cap.
A family enjoys 23.4 evenings out a year, which is 80.1% of its wishes.
This gives every kind of family 70% of its wishes or more.
The circle holds 489 tokens today, and would start with 489.
Without --prefer-plain, it would be a levy of 1 now, a newcomer's grant of 9 tokens, no dues and no cap, \
with 23.5 evenings out a year." ] || { echo 'the plain advice has changed'; exit 1; }
