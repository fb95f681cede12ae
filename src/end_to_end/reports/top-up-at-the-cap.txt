2 families over 1 year: 6 policies, with 1 trial each (seed 1).

Recommended: a top-up of 30 now, no dues and no cap.
A family enjoys 16.5 evenings out a year, which is 63.4% of its wishes.
This gives every kind of family 50% of its wishes or more.
The circle holds 5 tokens today, and would start with 65.
No active kind has stays_years, so the newcomer's grant wasn't put to the test.

How each kind fares, in evenings per family per year
Kind    Families  Wished  Sits   Out  Success  Hoarded  No sitter  Worst trial
Goer           1    52.0   0.0  33.0    63.4%    36.5%       0.0%        63.4%
Sitter         1     0.0  33.0   0.0   100.0%     0.0%       0.0%       100.0%

Year by year, with the tokens per family at each year's end
Year  Tokens  Success
   1    32.5    63.4%
Over all trials: 5 opening + 60 granted - 0 in dues - 0 departed = 65 held.

Every policy
   One-off  Grant  Dues   Cap  Tokens   Out  Success  Hoarded  No sitter  Left out
         0      1     0  none     2.5   1.5     5.7%    94.2%       0.0%  Goer
         0      1     0    20     2.5   1.5     5.7%    94.2%       0.0%  Goer
       +10      1     0  none    12.5   6.5    25.0%    75.0%       0.0%  Goer
       +10      1     0    20    12.5   4.0    15.3%     0.0%      84.6%  Goer
>      +30      1     0  none    32.5  16.5    63.4%    36.5%       0.0%
       +30      1     0    20    20.0   0.0     0.0%     0.0%     100.0%  Goer
