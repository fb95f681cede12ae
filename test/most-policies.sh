#!/bin/sh
# Runs the built program on exactly as many policies as it allows, and every one fits under its cap.
# The goer needs 52 tokens to go out each Friday, and the sitter has room for them.
set -eu

echo '{"kinds": [
  {"name": "Goer", "families": 1, "free_evenings": ["fri"],
   "wish_percent": 100, "sit_percent": 0, "reserve": 0, "plenty": 1},
  {"name": "Sitter", "families": 1, "free_evenings": ["fri"],
   "wish_percent": 0, "sit_percent": 100, "reserve": 254, "plenty": 255}]}' |
  "$PROGRAM" - --grants 1-250 --dues 0-3999 --caps none --years 1 --trials 1 > out

head -3 out > top
diff - top <<'END'
2 families over 1 year: 1,000,000 policies, with 1 trial each (seed 1).

Recommended: a grant of 52 tokens, no dues and no cap.
END
