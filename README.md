# sitters

Parents in a babysitting circle pay each other one token an evening. With too few tokens, everyone
hoards them and stays home. With too many, nobody wants to sit. `sitters` plays out the years ahead
under hundreds of combinations of starting grant, dues and balance cap. It recommends the one with
the most evenings out, among those that leave no kind of family out.

    stet build -o sitters
    ./sitters examples/maple-street.json

Here's part of what that prints:

```text
Recommended: a grant of 10 tokens, no dues and no cap.
A family enjoys 23.5 evenings out a year, which is 80.5% of its wishes.
This gives every kind of family 70% of its wishes or more.

Other grants
   Grant  Dues   Cap  Tokens   Out  Success  Hoarded  No sitter  Left out
       2     0  none     2.4   6.8    23.4%    76.5%       0.1%  every kind
       8     0  none     9.2  22.3    76.1%    18.9%       4.9%  Shift workers, Single parents
>     10     0  none    11.2  23.5    80.5%     8.0%      11.4%
      12     0  none    13.2  22.1    75.4%     2.5%      22.0%  Shift workers
      18     0  none    19.0   5.2    17.6%     0.0%      82.4%  every kind
```

*Tokens* is the average balance at the end, and *Out* is a family's evenings out in a year. Each wish
to go out is a *Success*, or is given up to save tokens (*Hoarded*), or finds *No sitter*. A kind is
*Left out* if its success, over all trials and years, is below the minimum. The report also shows how
each kind fares, how the supply drifts year by year, and what other dues and caps would do.

To choose the policies, the minimum and the length of the trials yourself:

    ./sitters examples/maple-street.json --grants 6-14 --dues 0,1 --caps none,15,20 --all
    ./sitters examples/maple-street.json --min-success 65 --years 20 --trials 1000 --seed 7

Every default list is worked out from the *active* families alone. A kind is active unless its
`wish_percent` and `sit_percent` are both 0, which makes it *dormant*. If every kind is dormant, all count
as active. Dormant families still count in the report and the books.

The default grants are every whole number from 1 to the highest `plenty`, as far as 100. From there,
each rises by a tenth, rounded down (110, 121, 133, 146 and so on), and none is above the highest
`plenty`. So if the recommended or closest grant is 100 or more, a better one may have been skipped.
Run it again with every grant within a tenth of it, such as `--grants 110-133` for a pick of 121.

A study can have up to 1,000,000 combinations, and a larger one is refused. The count is the numbers
of different grants, dues, caps and any one-offs (below) multiplied together, whether they're given or
default, and it includes combinations whose grant is above their cap. The limit ignores years and
kinds, but they take memory too. A policy can need about 40 bytes for each year, and more for each kind,
so 1,000,000 policies over 1,000 years, or with 1,000 kinds, can need tens of gigabytes.

It exits with 0 if it recommends a policy, 1 if none is good enough, 2 for a bad circle or option,
and 3 if the report couldn't be written.

## Warnings

A recommendation is judged on its averages over the whole study, so the conclusion warns of what those
can hide. A warning never changes the pick or the exit code.

```text
The supply hasn't settled: tokens per family go from 6.0 to 5.0 in the last year. Try more --years.
```

This means that the recommended policy's final supply is more than 5% above or below that of a year
earlier, by the exact totals. A one-year study is compared with its starting supply, after any one-off.
**A slower drift gets no warning,** and can still empty or flood a circle in the end, so look at the
year-by-year table too.

```text
In year 1, the circle as a whole gets only 45.5% of its wishes.
```

This names the recommended policy's worst year, by exact rates and the earliest in a tie, if it's below
the minimum. It's about all the families together, so one kind's bad year can go without a warning.

These lines end the conclusion, with any about an untested grant (below) between them. Only the line about
`--prefer-plain` comes later.

## Rescuing a circle that's already running

Give every kind its `balances`, with what each family has today. In [this example](examples/seized-up.json),
Maple Street is down to under 3 tokens a family:

    ./sitters examples/seized-up.json

Here's part of its report:

```text
Recommended: a top-up of 8 now, a newcomer's grant of 9 tokens, no dues and no cap.
A family enjoys 23.5 evenings out a year, which is 80.5% of its wishes.
This gives every kind of family 70% of its wishes or more.
The circle holds 111 tokens today, and would start with 447.

Other one-offs
   One-off  Grant  Dues   Cap  Tokens   Out  Success  Hoarded  No sitter  Left out
         0      9     0  none     7.8  15.6    53.2%    45.6%       1.1%  Regulars, Weekenders, Shift workers, Single parents
        +6      9     0  none    10.1  23.1    79.0%    14.0%       7.0%  Single parents
>       +8      9     0  none    10.8  23.5    80.5%     8.1%      11.4%
       +13      9     0  none    12.4  19.9    68.2%     1.4%      30.3%  every kind
```

So hand each family 8 tokens now, and give 9 to each family that joins later. Every trial starts from
today's balances, and each policy has a *one-off*, which applies to every family before the first evening:

- A **top-up** gives each family that many tokens, or as many as fit under the cap (65,535 with no cap).
  The books count them as granted.
- A **levy** takes that many, or all that the family has. The books count them as dues.

A family that's already over the cap keeps its tokens, gets no top-up, and can't sit until it's below
the cap. Of policies that tie, the one with the smallest one-off wins, and a top-up beats a levy.

If no active kind has `stays_years`, nobody who trades ever gets the grant. The only default grant is then
1, and the conclusion leaves the grant out of its advice, and says that it wasn't put to the test. Grants
that you give are still tried, and the tables keep their column.

To choose the one-offs yourself, give `--top-ups`, `--levies` or both. Only those are then tried, and 0
in either means no one-off. A circle with no `balances` can't have them. If newcomers are to get 10
tokens, this finds that a top-up of 7 is best:

    ./sitters examples/seized-up.json --top-ups 0,5-10 --levies 1 --grants 10

The default one-offs come from some *levels*. Those are the positive multiples of a twentieth of the median
`plenty`, rounded up, as far as that median, and those made likewise from the families' average `plenty`,
rounded down. It tries each of these once:

- No one-off.
- Each level as a top-up, if it's no more than the exact average by which a family is short of its own
  `plenty`. One with plenty or more is short by 0.
- For each level, the smallest levy that leaves the exact average balance at or below it, given that a
  family pays at most what it has.

**This can still skip the best one-off,** which may lie between two that were tried, or beyond them all. To
look closer, find the marked row under "Other one-offs", and run it again with every number between its
neighbors, such as `--levies 46-50` if they're -50 and -46. If it's the first or last row, or there's no
recommendation, try a wider range, such as `--top-ups 0-30 --levies 0-60`.

## Preferring a plain policy

A one-off, dues or a cap needs a vote, and someone to run it. A policy with none of them is *plain*. Any
cap counts, even one that nobody reaches. With `--prefer-plain N`, for a new or a running circle, you give
up as much as N% of the evenings out to get a plain policy. N is a whole number from 0 to 100.

If each family in the rescue above had 9 more tokens, the *usual pick* would be a levy of 1. With
`--prefer-plain 1`, the report features a plain policy instead, and concludes:

```text
Recommended: no top-up or levy, a newcomer's grant of 8 tokens, no dues and no cap.
A family enjoys 23.4 evenings out a year, which is 80.1% of its wishes.
This gives every kind of family 70% of its wishes or more.
The circle holds 489 tokens today, and would start with 489.
Without --prefer-plain, it would be a levy of 1 now, a newcomer's grant of 9 tokens, no dues and no cap, with 23.5 evenings out a year.
```

Of the plain policies that are tried and leave no kind out, it takes the one with the most evenings out,
and the lowest grant in a tie. That's recommended if it has at least (100 − N)% of the usual pick's
evenings out, by the exact totals over all trials and years. A plain policy that leaves a kind out is
never recommended, however large N is.

Otherwise, or if the usual pick is already plain or there isn't one, the report and the exit code are as
without the option. It adds no policies to the study, so if you give your own lists, keep 0 among the
one-offs and the dues, and `none` among the caps.

## Describing a circle

The file is JSON, with a list of `kinds`, as in [the example](examples/maple-street.json).

| Field | Meaning |
|-|-|
| `name`, `families` | What to call this kind of family, and how many there are |
| `free_evenings` | The days, from `mon` to `sun`, on which they could go out or sit |
| `wish_percent` | The chance of wishing to go out on a free evening |
| `sit_percent` | The chance of being up for sitting on one, if they aren't asking for a sitter |
| `reserve` | Their comfortable balance. With half of it, they act on only half of their wishes |
| `plenty` | Above the reserve, their willingness to sit fades evenly, and here it ends |
| `stays_years` | Their average stay. Leave it out if they never leave |
| `balances` | For a running circle, each family's tokens today, in order. Every kind has this list, or none does |

Each evening, requests are matched with offers, and a fair lottery decides who is left over. A family
at the cap can't sit. Dues are per family per year, and leave circulation. A family that leaves takes
its tokens with it, and one of the same kind joins and gets a grant.

A kind needs a free evening, or the circle is refused. The exception is a dormant kind.

A circle can have up to 65,535 families, and a balance can be up to 65,535 tokens.

## Speed

Each SIMD lane plays one version of the years ahead. There are two simulations, which give exactly the
same totals, and the program picks the quicker.

- **The sweep** (src/sweep.stet) gives each byte lane a policy. They all share one trial's luck, so an
  evening only visits the families that might trade. It's for about 50 policies or more, on a circle of
  up to 255 families, with no grant or `plenty` above 255. Nor can a balance be above 255, today or
  after any one-off that's tried. One that is makes the rescue above take about 12 times as long. Dormant
  families count toward these limits.
- **The general simulation** (src/simulation.stet) gives each 16-bit lane a trial, and takes any
  circle. After a sweep, it plays the featured policy again for the report's details.

On four cores with AVX-512:

| Families | Policies × trials × years | Time | Memory |
|-|-|-|-|
| 42, in the example | 360 × 256 × 5 | 0.03 s | 4 MB |
| 42, in the rescue | 6,840 × 256 × 5 | 0.25 s | 14 MB |
| 168, in slow/study.sh | 840 × 500 × 10 | 0.45 s, or 1.8 s with only AVX2 | 6 MB |
| 42, at the limit | 1,000,000 × 256 × 5 | 44 s | 290 MB |
| 65,535 | 140 × 32 × 5 | 48 s | 570 MB |

## How sure it is

The proofs say that a report follows the rules below. That a valid study always gets a report, and is
never turned away or stopped early, is only tested.

The *luck* is who wishes to go out, who is up for sitting, and who leaves. The proofs take it as it's
drawn. That it follows the families' free evenings and habits is only tested. So is the count of wishes,
which every success rate is out of.

**Proved of both simulations,** whatever the luck and the policy
- Each family begins with the grant or, in a running circle, with exactly its balance today, changed only
  by the one-off. Only a levy makes that lower, and a top-up never lifts it above the cap.
- In each trial, the balances always add up to today's tokens and the grants, less the dues and
  departures. An evening leaves the supply as it was. A family pays the dues that are asked, or all that
  it has. One that leaves takes just its own tokens, and the newcomer gets the grant.
- No family both sits and goes out on one evening. Each chooses by the balance that it began the evening
  with. It only goes out with a token to pay, and only sits with room for one under the cap.
- There's a sit for every evening out, and no request is refused while a willing sitter is idle.
- No balance overflows, and nor does a count of requests, sits, evenings out or tokens.
- A year's weekly shares add up to its dues.

**Proved of the sweep,** and only tested of the general simulation
- Each policy's evenings out, requests and final supply are exactly those of a simple model
  (src/model.stet), which plays just that policy, for the study's years and trials.
- Every policy faces the same luck, which depends only on the circle, the years, the trials and the seed.
- A cap of the highest `plenty` or more changes no total, unless it limits a top-up.
- Given the same luck, a running circle with every balance equal to the grant, and no one-off, fares
  exactly as a new one. That the two do get the same luck is only tested.

**Proved of the study**
- `--prefer-plain` has no say in what's tried or in any policy's figures. The study is given only a circle,
  the policies below, and the years, trials and seed that were asked for. That the circle is the one in
  the file, unchanged, is only tested.
- A new circle is refused if it's given top-ups or levies, and none of its policies has a one-off.
- Any other study is refused as too large just when its lists make more than 1,000,000 combinations.
- Otherwise it tries every combination whose grant fits under its cap, and no other. Each list is the
  one that was given, or else a default that depends only on the active kinds.
- Without `--grants`, each grant from 1 to 100 that's no higher than an active kind's `plenty` is tried
  with every one-off, dues and cap in the study, if it fits under the cap. The exception is a running circle
  where no active kind has `stays_years`. That every grant fares the same there is only tested.
- The one-offs are exactly those given, or else the default ones above. Working out what those are
  made from is only tested: the number of families, their balances and shortfall, and the median and
  average `plenty`.

**Proved of the recommendation,** given each policy's totals
- The recommended policy meets the minimum that was asked for, for every kind, with or without
  `--prefer-plain`. That's over all trials and years together, so one year or trial can fall short.
- If any policy that's tried meets the minimum, one is recommended. Otherwise, the report features the one
  whose worst-served kind does best.
- Of the policies that are tried and meet the minimum, the usual pick has the most evenings out. A better
  policy may lie outside the lists, even the default ones.
- `--prefer-plain N` never costs more than N% of the usual pick's evenings out. It replaces a usual pick
  that isn't plain with the best plain policy that meets the minimum, just when that's within N%.
- In each case, a tie goes to the smallest one-off, with a top-up before a levy of that size, then the
  lowest dues, then the loosest cap, then the lowest grant.
- The featured policy reaches the report with the success rates that it was judged on. After a sweep,
  that's because of the second check below.

**Proved of the warnings,** given a policy's starting supply and each year's totals
- A drift is found just when the last year moves the supply by more than 5%.
- A bad year is found just when some year is below the minimum. It's the worst, and the earliest in a tie.

**Checked on every run.** If one of these fails, the program stops with no report.
- For each policy and trial at each year's end, the books balance and there was a sit for every evening
  out. That's proved too, and is kept as a second line of defense.
- After a sweep, the general simulation has to give the same totals for the featured policy.
- No kind has more evenings out than wishes, and no evening of a sweep lists over 255 askers or sitters.

**Also only tested**
- That the general simulation uses the study's years, trials and seed, and keeps the calendar of evenings,
  dues and departures.
- Its sums over years and trials, including the report's line of opening tokens, grants, dues and departures.
- That the two simulations agree on every policy of a study, and with a version that has no vectors
  (src/reference.tests).
- That the lottery is fair.
- That a dormant kind's `reserve`, `plenty` and `balances` change no policy's evenings out, and so no pick.
- That the warnings are given the recommended policy's totals, and are printed when they should be.
- Which numbers are in the default grants, dues and caps, apart from those grants up to 100.
- Reading the circle and the options, refusing a kind with no free evening or a bad list of `balances`,
  the report's words and tables, and the exit code.
