# sitters

Parents in a babysitting circle pay each other one token an evening. With too few tokens, everyone
hoards them and stays home. With too many, nobody wants to sit. `sitters` plays out the years ahead under
hundreds of *policies*, each with a starting grant, yearly dues and a balance cap. It recommends the one
with the most evenings out, among those that leave no kind of family out.

## Describing a circle

A circle is a JSON file with a list of `kinds` of family. You can start from a copy of
[the example](examples/maple-street.json). A circle with one kind looks like this:

```json
{"kinds": [
  {"name": "Weekenders", "families": 10, "free_evenings": ["fri", "sat", "sun"],
   "wish_percent": 25, "sit_percent": 50, "reserve": 4, "plenty": 14, "stays_years": 4}
]}
```

| Field | Meaning |
|-|-|
| `name`, `families` | What to call this kind of family, and how many there are |
| `free_evenings` | The days, from `mon` to `sun`, on which they could go out or sit |
| `wish_percent` | The chance of wishing to go out on a free evening |
| `sit_percent` | The chance of being up for sitting on one, if they aren't asking for a sitter |
| `reserve` | Their comfortable balance. With half of it, they act on only half of their wishes |
| `plenty` | Above the reserve, their willingness to sit fades evenly, and here it ends |
| `stays_years` | Their average stay. Leave it out if they never leave |
| `balances` | For a circle that's already running, each family's tokens today, in order. Every kind has this list, or none does |

A kind is *dormant* if both of its percentages are 0. Any other is *active*, and needs a free evening. If
every kind is dormant, the rules below treat them all as active.

Each evening, requests are matched with offers, and a lottery decides who is left over. A family at the
cap can't sit. Dues are per family, and leave circulation. A family that leaves takes its tokens with it,
and one of the same kind joins and gets the grant.

## Running a study

    stet build -o sitters
    ./sitters examples/maple-street.json

Here's part of what that prints:

```text
Recommended: a grant of 10 tokens, no dues and no cap.
A family enjoys 23.5 evenings out a year, which is 80.5% of its wishes.
This gives every kind of family 70% of its wishes or more.

Other grants
   Grant  Dues   Cap  Tokens   Out  Success  Hoarded  No sitter  Left out
       2     0  none     2.4   6.8    23.4%    76.5%       0.1%  every kind
       8     0  none     9.2  22.3    76.1%    18.9%       4.9%  Shift workers, Single parents
>     10     0  none    11.2  23.5    80.5%     8.0%      11.4%
      18     0  none    19.0   5.2    17.6%     0.0%      82.4%  every kind
```

*Tokens* is the average balance at the end, and *Out* is a family's evenings out in a year. Each wish to
go out is a *Success*, or is given up to save tokens (*Hoarded*), or finds *No sitter*. A kind is *Left out*
if its success, over all trials and years, is below the minimum, so one year or trial can still fall short.

The report *features* one policy, and marks it with `>`. That's the *usual pick*, which has the most
evenings out of those that leave no kind out. If there's none, it's the *closest*, whose worst-served kind
does best, and nothing is recommended. A tie goes to the smallest one-off (below), with a top-up before a
levy, then the lowest dues, then the loosest cap, and then the lowest grant.

You can choose the policies, the minimum and the trials yourself, as `--help` explains:

    ./sitters examples/maple-street.json --grants 6-14 --dues 0,1 --caps none,15,20 --all
    ./sitters examples/maple-street.json --min-success 65 --years 20 --trials 1000 --seed 7

It exits with 0 if it recommends a policy, 1 if none is good enough, 2 for a bad circle or option, and 3
if the report couldn't be written.

### Warnings

A recommendation is judged on its averages, so the report warns of two things that those can hide.

- **The supply hasn't settled** if it ends more than 5% above or below that of a year earlier, by the exact
  totals. A one-year study is compared with its starting supply, after any one-off. A slower drift gets no
  warning, and can still empty or flood a circle, so look at the year-by-year table too.
- **The worst year is named** if its exact rate is below the minimum, and it's the earliest in a tie. This is
  about the whole circle, so one kind's bad year can go without a warning.

## Rescuing a circle that's already running

If you give the families' `balances`, every trial starts from them, and the grant goes only to newcomers.
In this example, Maple Street is down to under 3 tokens a family:

    ./sitters examples/seized-up.json

```text
Recommended: a top-up of 8 now, a newcomer's grant of 9 tokens, no dues and no cap.
```

Each policy now has a *one-off*, which applies to every family before the first evening. A *top-up* gives
it that many tokens, or as many as fit under the cap, and a *levy* takes that many, or all that it has. To
choose them yourself, give `--top-ups`, `--levies` or both. Only those are then tried, and 0 means no one-off.

    ./sitters examples/seized-up.json --top-ups 0,5-10 --levies 1 --grants 10

If no active kind has `stays_years`, nobody who trades gets the grant. The report then leaves it out of the
advice, and warns that it wasn't put to the test. Any grants that you give are still tried and listed.

## Preferring a plain policy

A one-off, dues or a cap needs a vote, and someone to run it. A policy with none of them is *plain*. Any cap
counts, even one that nobody reaches. With `--prefer-plain N`, you give up as much as N% of the evenings out
to get a plain policy. In this example, each family has 9 more tokens than in the rescue:

    ./sitters examples/comfortable.json --prefer-plain 1

```text
Recommended: no top-up or levy, a newcomer's grant of 8 tokens, no dues and no cap.
A family enjoys 23.4 evenings out a year, which is 80.1% of its wishes.
Without --prefer-plain, it would be a levy of 1 now, a newcomer's grant of 9 tokens, no dues and no cap, with 23.5 evenings out a year.
```

The *best plain* policy has the most evenings out of the plain ones that leave no kind out. It replaces a
usual pick that isn't plain if it's within that *allowance* of N%, and otherwise the option does nothing. It
adds no policies, so keep 0 in your own lists of one-offs and dues, and `none` in your caps.

## The default lists

A list that you leave out is worked out from the active families alone. The *median* is their median
`plenty`, and the higher of two in the middle.

- **The grants** are every number from 1 to 100, and then rise by a tenth, rounded down (110, 121, 133 and
  so on). None is above the highest `plenty`. If the grant can't be put to the test, the only one is 1.
- **The dues** are 0, 1, 2 and 4 times a *step*, which is a twentieth of the median, rounded up.
- **The caps** are none, and those of 5/4, 4/4 and 3/4 of the median, rounded up, that are below the highest
  `plenty`.
- **The one-offs** are 0, and some that come from *levels*. The levels are the positive multiples of the step
  up to the median, and those made likewise from the average `plenty`, rounded down. A level is a top-up if
  it's no more than the exact average by which a family is short of its own `plenty`, where a surplus counts
  as 0. Each level also gives the smallest levy that leaves the exact average balance at or below it.

**The defaults can skip the best policy.** If the featured grant is 100 or more, try every grant within a
tenth of it, such as `--grants 110-133` for 121. Try every one-off between the marked row's neighbors under
"Other one-offs". If that row is the first or last, or nothing is recommended, try a wider range, such as
`--top-ups 0-30 --levies 0-60`.

## Limits and speed

A circle can have 65,535 families, and a balance can be 65,535 tokens. A study is refused if its lists make
more than 1,000,000 combinations, including any whose grant is above their cap. That limit ignores memory. A
policy can need about 40 bytes for each year, and more for each kind, so 1,000,000 policies over 1,000 years,
or with 1,000 kinds, can need tens of gigabytes.

There are two simulations, and the program picks the quicker. The *general simulation* takes any circle. The
*sweep* is for about 50 policies or more, and at most 255 families. A grant, a `plenty` or a balance above 255,
before or after a one-off, rules it out, even in a dormant kind. That makes the rescue above take about 12
times as long. These times are for four cores with AVX-512:

| Families | Policies × trials × years | Time | Memory |
|-|-|-|-|
| 42, in the example | 360 × 256 × 5 | 0.03 s | 4 MB |
| 42, in the rescue | 6,840 × 256 × 5 | 0.25 s | 14 MB |
| 168, in slow/study.sh | 840 × 500 × 10 | 0.45 s, or 1.8 s with only AVX2 | 6 MB |
| 42, at the limit | 1,000,000 × 256 × 5 | 44 s | 290 MB |
| 65,535 | 140 × 32 × 5 | 48 s | 570 MB |

## How sure it is

### What's proved

The proofs are about runs that give a report. They hold for any *luck*, which is who wishes to go out, who
is up for sitting, and who leaves.

- **The books balance.** In each trial, the balances add up to today's tokens and the grants, less the dues and
  departures. Each family begins with the grant, or with its balance today after the one-off. It pays the dues that
  are asked or all that it has, and a year's weekly shares add up to the dues. One that leaves takes just its own
  tokens, and the newcomer gets the grant. No balance overflows, and nor does a count of requests, sits, evenings
  out or tokens.
- **Every evening keeps the rules.** No family both sits and goes out, spends a token that it lacks, or earns one
  above the cap. There's a sit for every evening out, and no request is refused while a willing sitter is idle.
- **The sweep matches a simple model** (src/model.stet) in each policy's evenings out, requests and final supply,
  and gives every policy the same luck. Given the same luck, a running circle whose balances all equal the grant
  fares as a new one does, if it has no one-off.
- **The right policies are tried.** They're just the combinations of the lists whose grant fits under its cap, and
  `--prefer-plain` has no say in them or their figures. Each list is the one that was given, or a default that
  depends only on the active kinds. None of the default grants up to 100 is missing, and the default one-offs are
  as described, given the median, the average, the shortfall and the balances. Too many combinations are refused,
  and so are one-offs for a new circle.
- **The right policy is featured,** given each policy's totals. It's the usual pick, the best plain policy or the
  closest, exactly as described, including ties. So a recommendation leaves no kind out, there is one if any policy
  that's tried leaves none out, and `--prefer-plain N` never costs more than N%.
- **The drift and the worst year are found** exactly as described, given the starting supply and each year's totals.

### What's checked on every run

The program stops with no report if a year's books don't balance, its sits don't match its evenings out, or a kind
has more evenings out than wishes. After a sweep, it also stops if an evening listed over 255 askers or sitters,
or the general simulation gives other totals for the featured policy.

### What's only tested

- A valid study always gets a report. The circle and the options are read correctly, bad ones are refused, and
  the circle is studied unchanged.
- The luck follows the families' free evenings and habits, and is the same for a running circle as for a new one.
  The lottery is fair. The wishes, which every success rate is out of, are counted correctly.
- The general simulation uses the study's years, trials and seed, gives every policy the same luck, keeps the
  calendar of evenings, dues and departures, and adds up its totals correctly, including the report's line of
  the books. It agrees with the sweep on every policy, and both agree with a slow reference (src/reference.tests).
- The default dues, caps and grants above 100 are right, and so are the number of families, the median, the average,
  the shortfall and the balances that the defaults are made from.
- A dormant kind's `reserve`, `plenty` and `balances` change no policy's evenings out, and neither does a grant that
  can't be put to the test.
- The warnings are about the recommended policy, and are printed when they should be. The report's words and
  tables, and the exit code, are right.

## Changing it

[src/README.md](src/README.md) is a map of the code, and [NOTES.md](NOTES.md) has the rules that must always hold.
