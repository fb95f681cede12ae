# A map of the code

A run goes through `main`, which reads a `circle`, has the `grid` list the policies, has the `survey`
play them, asks for a `verdict` and prints a `report`.

| Job | Modules |
|-|-|
| What's studied | `circle`, `policy`, and `experiment`, which has the years, trials and seed |
| Which policies to try | `grid` combines the `lists` that were given with the `defaults`, or fails with a `refusal` |
| Playing them | `survey` picks the quicker simulation. Both use `dice` and `luck`, and give an `outcome` |
| The advice | `verdict` chooses the featured policy, and `warning` finds what its averages hide |
| The report | `report`, whose parts are `conclusion` and `tables` |

## The two simulations

They give exactly the same totals. The general simulation takes any circle, and is the one to read first.
The sweep is for many policies on a small circle. After a sweep, the general simulation plays the featured
policy again, for the report's details.

| | The general simulation | The sweep |
|-|-|-|
| A SIMD lane is | a trial, in 16 bits (`TrialLane`) | a policy, in a byte (`PolicyLane`) |
| It starts in | `simulation` | `sweep` |
| The accounts | `books` | `panel` |
| One evening | `evening` | `exchange` |
| Its helpers | | `layout` gives each policy a lane, `diary` lists who might trade, and `totals` adds up the trials |
| Only for its claims | | `model` and `lottery` say what it has to work out, and `lanewise` reads one lane |

Each has its own `lanes`, `Row`, `Tally` and `Counts`, so see where a file imports them from.

## Tests

- x.tests tests x.stet, and samples.tests has the kinds of family that they share.
- reference.tests is a slow, obvious simulation that the tests compare both real ones with. Like the
  model and the spec functions, it's kept apart from the code, so that one slip can't change both.
- end_to_end/ runs the whole command, with a file for each subject. Its circles are in circles.tests, the
  reports that it expects are in reports/, and its helpers are in main.tests.
- The scripts in ../test run the built program. Those in ../slow are run by hand, as slow/study.sh says.
