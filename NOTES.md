# Notes

## Open questions

None.

## Rules that must always hold

1. Tokens only appear by grants, and only vanish by dues and departures. The books balance exactly:
   today's tokens plus grants, less dues and departures, are those held. A top-up counts as granted,
   and a levy as dues. Dues leave circulation, and aren't paid out again.
2. No family sits and goes out on the same evening.
3. Every evening out has one willing sitter, and no request is refused while a willing sitter is idle.
4. No family spends a token that it doesn't have. Nothing lifts a balance above the cap, and a cap
   never takes a token away. So a family that's over it today keeps its tokens, gets no top-up, and
   can't sit until it's below the cap.
5. In a running circle, each family begins the first evening with exactly its balance today, changed
   only by the one-off, and the grant goes only to newcomers. With every balance equal to the grant, and
   no one-off, every kind fares exactly as in a new circle.
6. Every policy faces the same luck, which is the same for a running circle as for a new one. The same
   seed gives the same report.
7. A study that's accepted tries every combination of its lists whose grant fits under its cap, and no
   other. Each list is the one that was given, or else a default that depends on no other option. If any
   kind is active, a dormant kind's `reserve`, `plenty` and `balances` never change what's tried or
   recommended. The default grants skip none from 1 to 100 that's within an active kind's `plenty`, except
   in a running circle where no active kind has `stays_years`, since every grant fares the same there.
8. A recommended policy meets the minimum for every kind of family, over all trials and years together,
   and one is recommended if any that's tried does. It's the *usual pick*, which has the most evenings out
   of those, unless `--prefer-plain N` replaces it with a plain policy. That never costs more than N% of
   the usual pick's evenings out, by the exact totals, and has no say in any policy's figures.
9. The conclusion's warnings appear exactly when README.md says, and never change the pick or the
   exit code.

## Other rules that a user would notice

- A year is 52 weeks. After each Sunday, that week's share of the dues is collected, and then families
  leave. Shares are whole tokens, so dues of 1 fall in the year's last week.
- A family that can't pay its dues pays what it has, and owes nothing.
- A family that asked for a sitter and found none doesn't sit that evening. One that hoarded may.
- A sitter sits for one family an evening, and can sit for any family.
- A kind that has no wishes in a study has a success rate of 100%, even if that's only by chance.
- Success rates are shown rounded down, and are compared with the minimum exactly.
- If an option is given twice, the last one counts, even if it's a list.
- A number or a day that's listed twice counts once, including toward the limit on combinations.
- A combination whose grant is above its cap is skipped. If all are, the command is refused.
- With no cap, a top-up stops at 65,535 tokens.
- A one-off's size, in a tie and in the report, is what's asked for, even if a cap or an empty purse
  means that less changes hands.
- Tables of policies run from the largest levy to the largest top-up, and then in the order of a tie.
- If only some kinds have `balances`, the refusal names the first that has none. A `null` counts as none.
- On a new circle, `--top-ups` and `--levies` are refused even if they're just 0.
- Dormant families count in the report and the books, and so in the supply that's checked for drift.
- Any rise in the supply from 0 is more than 5%.
- The warnings end the conclusion, in the order of the supply, an untested grant and the worst year. Only
  the line about `--prefer-plain` comes later. The closest policy only gets the one about the grant.
