20 families over 5 years: 2 policies, with 16 trials each (seed 1).

Recommended: a levy of 20 now, dues of 1 a year and no cap.
A family enjoys 17.3 evenings out a year, which is 83.1% of its wishes.
This gives every kind of family 70% of its wishes or more.
The circle holds 400 tokens today, and would start with 200.
The supply hasn't settled: tokens per family go from 6.0 to 5.0 in the last year. Try more --years.
No active kind has stays_years, so the newcomer's grant wasn't put to the test.

How each kind fares, in evenings per family per year
Kind  Families  Wished  Sits   Out  Success  Hoarded  No sitter  Worst trial
All         20    20.8  17.3  17.3    83.1%     3.4%      13.5%        81.3%

Year by year, with the tokens per family at each year's end
Year  Tokens  Success
   1     9.0    71.6%
   2     8.0    80.3%
   3     7.0    85.7%
   4     6.0    88.3%
   5     5.0    89.1%
Over all trials: 6,400 opening + 0 granted - 4,800 in dues - 0 departed = 1,600 held.

Other dues
   One-off  Grant  Dues   Cap  Tokens   Out  Success  Hoarded  No sitter  Left out
       -20      1     0  none    10.0  14.6    70.3%     1.3%      28.4%
>      -20      1     1  none     5.0  17.3    83.1%     3.4%      13.5%
