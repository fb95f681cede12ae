# Reviews

## 2027-01-09, at 449a340

**No bug was found.** Three documented gaps could hurt an organizer, and are for the owner to decide.

### For the owner

1. **The default one-offs can miss a rescue, and the report gives no hint.** They never lift the average
   balance above the median family's `plenty`, as README.md says. That's too low if a minority likes to
   keep many tokens:

   ```json
   {"kinds": [
     {"name": "Spenders", "families": 12, "free_evenings": ["fri", "sat"], "wish_percent": 20,
      "sit_percent": 60, "reserve": 4, "plenty": 14, "balances": [1,1,1,1,1,1,1,1,1,1,1,1]},
     {"name": "Savers", "families": 10, "free_evenings": ["fri", "sat"], "wish_percent": 20,
      "sit_percent": 60, "reserve": 30, "plenty": 50, "balances": [28,28,28,28,28,28,28,28,28,28]}
   ]}
   ```

   By default, this tries no top-up at all, and recommends "no top-up or levy", for 16.1 evenings out a
   year. `--top-ups 0-10` finds a top-up of 5, for 19.1. One hoarder does it too: give the first of the
   Homebodies in examples/seized-up.json 800 tokens, and there's "No recommendation", with exit 1, though
   `--top-ups 0-12` finds a top-up of 7 that serves every kind. Should the defaults reach further, or the
   report say when its pick is the largest one-off that was tried?
2. **A recommended policy can miss the minimum for a whole year,** since that's judged over all years
   together. `examples/seized-up.json --min-success 55 --prefer-plain 20` drops the top-up and says "This
   gives every kind of family 55% of its wishes or more", but the circle gets 46.3% in its first year.
   Only the year-by-year table shows that. Should the conclusion mention it?
3. **A kind that has no wishes by chance counts as served.** One family that's free only on Mondays, with
   `wish_percent` 1, among others who are free only on Fridays and Saturdays, can never get a sitter. With
   `--trials 1 --years 1`, it's shown at 100.0% and a policy is recommended. This needs a tiny study.

NOTES.md's open question about `--prefer-plain` still stands. Its case behaves as described there.

### What was tried

- About 1,900 random studies, new and running, on both sides of 255 families and 255 tokens. The books
  balanced, the pick and the exit code agreed with the `--all` table, and `--prefer-plain` changed no row
  and kept within N%, as far as the rounded figures show. Three rows of each study were the same when run
  alone, which compares the two simulations.
- One policy of each study against a separate model of README.md's rules, with other random numbers and a
  shuffle for the lottery. Wishes, sits, evenings out and final supply agreed within sampling error, apart
  from two supplies that were 0.1 off, in circles where one rare departure (`stays_years` 65,535) does that.
- Files that are empty, cut short, doubled, nested, in UTF-16 or with a byte-order mark, repeated keys,
  numbers out of range, and names with newlines, escapes or wide characters. A link, a pipe, a folder, a
  full disk and the report piped back in. The edges of each option, and one core against four.
- The largest inputs, one at a time: 65,535 families with balances up to 65,535, 65,535 kinds, 1,000
  years, 1,000,000 trials, and 1,000,000 policies with `--all`. None panicked.
- The steps in the default grants and one-offs. In one circle with a `plenty` of 117, they cost 0.2 points
  of success at most.

### What's called proved

In a scratch copy, `stet prove` still passed with four slips: the general simulation ignored the seed, it
halved the count of wishes, `--prefer-plain` changed the circle that was studied, and a valid study was
refused. README.md didn't make those gaps plain, so the next commit does.

## 2027-01-09, a second review, at 0e80253

**No bug was found.** This review looked where the first didn't. It adds three gaps for the owner to
decide, each of which follows the documented rules. Those above are still open.

### For the owner

1. **Recommended dues can empty the circle after the study ends.** Here, half the families have every token:

   ```json
   {"kinds": [
     {"name": "All", "families": 20, "free_evenings": ["fri", "sat"], "wish_percent": 20,
      "sit_percent": 60, "reserve": 4, "plenty": 14,
      "balances": [0,0,0,0,0,0,0,0,0,0,40,40,40,40,40,40,40,40,40,40]}
   ]}
   ```

   The advice is a levy of 20 and dues of 1 a year, and success rises every year, from 71.0% to 88.9%. But
   nobody joins, so nothing replaces the dues. `--levies 20 --grants 1 --dues 1 --caps none --years 12`
   shows 66.2% in year 8, and 2.2% in year 12. The only hint in the first report is that Tokens falls from
   9.0 to 5.0. Should the conclusion warn of a supply that's still falling, or say how long to charge dues?
2. **The default one-offs fall short in two more ways** than the first review found.
   - The default levies stop at the average balance, which is too low if a few hold the tokens. Change each
     40 above to 60, and there's "No recommendation", with exit 1. `--levies 0-60` finds a levy of 47, for
     88.2% success. With the 40s, `--levies 0-40` finds a levy of 27, which needs no dues.
   - A dormant kind's `plenty` changes no trade, but counts in the median that sets the defaults. Add 43
     dormant families with no tokens and a `reserve` of 0 to examples/seized-up.json. With a `plenty` of 20,
     the advice is still a top-up of 8. With 1 or 1,000, there's "No recommendation".
3. **If a running circle has no `stays_years`, the grant changes nothing, but is still studied and advised.**
   - Remove them from examples/seized-up.json, and the advice has "a newcomer's grant of 1 token", which
     only won a tie. If families do leave as in the example, a top-up of 8 with that grant and no cap leaves
     four of the five kinds out. Should the report say that the grant wasn't put to the test?
   - Every default grant is played, to the same result. With 24 times that circle's families, which is
     1,008, the study takes 105 s, and `--grants 1` gives the same advice in 4 s. This isn't counted as a
     bug, since it's the usual time for a study of that size, and takes a very large circle that nobody
     leaves. At 294 families it's 28 s, and at 42 it's 0.3 s.

### What was tried

- About 2,500 random studies against a separate model that has the program's dice and lottery, but no
  vectors. Every word and figure of each report was the same, as was the exit code. That covers the default
  lists, ties, `--prefer-plain`, sits, the worst trial, each year, the line of the books and the "Other"
  tables. The studies had up to 256 kinds, dues around 255 a week, the extreme seeds, and 1 to 1,057 trials.
- AVX2 in place of AVX-512, under valgrind: 290 of those studies, and the three examples, byte for byte.
  No ARM processor was tried, nor one without AVX2.
- The lottery with 65,010 families, where 16-bit tickets are coarsest. Like kinds that were listed first
  and last got 44.3% and 44.4%. Seven seeds' first 1,100 trials all began from different dice.
- Input that stalls for over five minutes, a reader that does, non-blocking pipes, closed standard streams,
  and stopping, interrupting and terminating a run. No report was cut short without a failing exit.
- Numbers such as `12.5`, `2e1`, `"20"` and 2^64 + 20, a key that's repeated by an escape, half of a
  surrogate pair, and malformed lists and options. Each was refused, and none was silently changed.
- The 24 given cases, the scripts in slow/, and README.md's figures for memory (40 bytes a year for each
  policy) and for a balance over 255 (measured at 14 times as long). Past 255 families, a kind for each
  family is slower still: the rescue takes 3.6 s with 252 of them, and 112 s with 294.

What README.md calls proved wasn't checked again, as the issue asked.
