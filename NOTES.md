# Notes

## Open questions

- **Should the limit on a study count years and kinds too?** It only counts combinations. The general
  simulation keeps about 40 bytes for each policy and year, and both keep totals for each policy and
  kind. So 1,000,000 policies over 1,000 years, or with 1,000 kinds, are accepted, but can need tens of
  gigabytes and run out of memory.

## Rules that must always hold

1. Tokens only appear by grants, and only vanish by dues and departures. The books balance exactly.
   Dues leave circulation, and aren't paid out again.
2. No family sits and goes out on the same evening.
3. Every evening out has one willing sitter, and no request is refused while a willing sitter is idle.
4. No family spends a token that it doesn't have, or earns one that takes it over the cap.
5. A recommended policy meets the minimum success rate for every kind of family, and no other policy
   that does gives more evenings out. A success is an evening out, of all those that were wished for,
   so staying home to save tokens is a failed wish. The minimum is judged over all trials and years
   together, and not in each trial.
6. The comparison is fair: every policy faces the same luck, and the same seed gives the same report.
7. If `--grants` is left out, and a grant from 1 to 100, no higher than the highest `plenty`, serves
   every kind with dues and a cap that are tried, there's a recommendation.
8. A study that's accepted tries every combination of its three lists whose grant fits under its cap,
   and no other. Giving one list never changes another's default.

## Other rules that a user would notice

- A year is 52 weeks. After each Sunday, that week's share of the dues is collected, and then families
  leave. Shares are whole tokens, so dues of 1 fall in the year's last week.
- A family that can't pay its dues pays what it has, and owes nothing.
- A family that asked for a sitter and found none doesn't sit that evening. One that hoarded may.
- A sitter sits for one family an evening, and can sit for any family.
- A kind that has no wishes in a study has a success rate of 100%, even if that's only by chance.
- Success rates are shown rounded down, and are compared with the minimum exactly.
- Of policies that tie, the one with the lowest dues wins, then the loosest cap, then the lowest grant.
- If no policy is good enough, the report shows the one whose worst-served kind does best. A tie
  is settled in the same way.
- If an option is given twice, the last one counts, even if it's a list.
- A combination whose grant is above its cap is skipped. If all are, the command is refused.
- By default, dues are 0, 1, 2 and 4 twentieths of the median family's `plenty`. Caps are none, and
  5/4, 4/4 and 3/4 of that median, where that's below the highest `plenty`. Fractions round up, for
  dues before multiplying.
