# Reviews

## 2027-01-09, at 449a340

**No bug was found.** Three documented gaps could hurt an organizer, and are for the owner to decide.

### For the owner

1. **The default one-offs can miss a rescue, and the report gives no hint.** They never lift the average
   balance above the median family's `plenty`, as README.md says. That's too low if a minority likes to
   keep many tokens:

   ```json
   {"kinds": [
     {"name": "Spenders", "families": 12, "free_evenings": ["fri", "sat"], "wish_percent": 20,
      "sit_percent": 60, "reserve": 4, "plenty": 14, "balances": [1,1,1,1,1,1,1,1,1,1,1,1]},
     {"name": "Savers", "families": 10, "free_evenings": ["fri", "sat"], "wish_percent": 20,
      "sit_percent": 60, "reserve": 30, "plenty": 50, "balances": [28,28,28,28,28,28,28,28,28,28]}
   ]}
   ```

   By default, this tries no top-up at all, and recommends "no top-up or levy", for 16.1 evenings out a
   year. `--top-ups 0-10` finds a top-up of 5, for 19.1. One hoarder does it too: give the first of the
   Homebodies in examples/seized-up.json 800 tokens, and there's "No recommendation", with exit 1, though
   `--top-ups 0-12` finds a top-up of 7 that serves every kind. Should the defaults reach further, or the
   report say when its pick is the largest one-off that was tried?
2. **A recommended policy can miss the minimum for a whole year,** since that's judged over all years
   together. `examples/seized-up.json --min-success 55 --prefer-plain 20` drops the top-up and says "This
   gives every kind of family 55% of its wishes or more", but the circle gets 46.3% in its first year.
   Only the year-by-year table shows that. Should the conclusion mention it?
3. **A kind that has no wishes by chance counts as served.** One family that's free only on Mondays, with
   `wish_percent` 1, among others who are free only on Fridays and Saturdays, can never get a sitter. With
   `--trials 1 --years 1`, it's shown at 100.0% and a policy is recommended. This needs a tiny study.

NOTES.md's open question about `--prefer-plain` still stands. Its case behaves as described there.

### What was tried

- About 1,900 random studies, new and running, on both sides of 255 families and 255 tokens. The books
  balanced, the pick and the exit code agreed with the `--all` table, and `--prefer-plain` changed no row
  and kept within N%, as far as the rounded figures show. Three rows of each study were the same when run
  alone, which compares the two simulations.
- One policy of each study against a separate model of README.md's rules, with other random numbers and a
  shuffle for the lottery. Wishes, sits, evenings out and final supply agreed within sampling error, apart
  from two supplies that were 0.1 off, in circles where one rare departure (`stays_years` 65,535) does that.
- Files that are empty, cut short, doubled, nested, in UTF-16 or with a byte-order mark, repeated keys,
  numbers out of range, and names with newlines, escapes or wide characters. A link, a pipe, a folder, a
  full disk and the report piped back in. The edges of each option, and one core against four.
- The largest inputs, one at a time: 65,535 families with balances up to 65,535, 65,535 kinds, 1,000
  years, 1,000,000 trials, and 1,000,000 policies with `--all`. None panicked.
- The steps in the default grants and one-offs. In one circle with a `plenty` of 117, they cost 0.2 points
  of success at most.

### What's called proved

In a scratch copy, `stet prove` still passed with four slips: the general simulation ignored the seed, it
halved the count of wishes, `--prefer-plain` changed the circle that was studied, and a valid study was
refused. README.md didn't make those gaps plain, so the next commit does.
