2 families over 2 years: 3 policies, with 3 trials each (seed 1).

Recommended: a grant of 30 tokens, no dues and no cap.
A family enjoys 7.5 evenings out a year, which is 28.8% of its wishes.
This gives every kind of family 28% of its wishes or more.
In year 2, the circle as a whole gets only 0.0% of its wishes.

How each kind fares, in evenings per family per year
Kind    Families  Wished  Sits   Out  Success  Hoarded  No sitter  Worst trial
Goer           1    52.0   0.0  15.0    28.8%    71.2%       0.0%        28.8%
Sitter         1     0.0  15.0   0.0   100.0%     0.0%       0.0%       100.0%

Year by year, with the tokens per family at each year's end
Year  Tokens  Success
   1    30.0    57.6%
   2    30.0     0.0%
Over all trials: 180 granted - 0 in dues - 0 departed = 180 held.

Other grants
   Grant  Dues   Cap  Tokens  Out  Success  Hoarded  No sitter  Left out
      10     0  none    10.0  2.5     9.6%    90.4%       0.0%  Goer
>     30     0  none    30.0  7.5    28.8%    71.2%       0.0%
      50     0  none    50.0  2.5     9.6%     0.0%      90.4%  Goer
