#!/bin/sh
# Runs the largest counts that a sweep keeps in 32 bits: 255 families ask on every evening of 1,000
# years, in 32 trials, and nobody sits. Run it as slow/study.sh says.
set -eu

report=$(echo '{"kinds": [{"name": "Goers", "families": 255, "wish_percent": 100, "sit_percent": 0,
  "free_evenings": ["mon", "tue", "wed", "thu", "fri", "sat", "sun"], "reserve": 0, "plenty": 255}]}' |
  "$PROGRAM" - --grants 1-255 --dues 0 --caps none --years 1000 --trials 32 --min-success 0)

count=$(echo "$report" | grep -Ec 'none +[0-9]+\.0 +0\.0 +0\.0% +0\.0% +100\.0%$')
[ "$count" = 255 ] || { echo 'under every policy, each wish should find no sitter'; exit 1; }
