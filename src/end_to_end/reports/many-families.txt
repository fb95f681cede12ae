294 families over 1 year: 6 policies, with 2 trials each (seed 1).

No recommendation: none of these policies gives every kind of family 85% of its wishes.
The closest is a grant of 14 tokens, dues of 2 a year and no cap.
A family enjoys 25.5 evenings out a year, which is 86.2% of its wishes.

How each kind fares, in evenings per family per year
Kind            Families  Wished  Sits   Out  Success  Hoarded  No sitter  Worst trial
Regulars             112    31.6  27.8  28.0    88.6%     0.0%      11.4%        87.8%
Weekenders            70    39.5  26.3  33.1    83.6%     1.0%      15.3%        82.9%  left out
Homebodies            56    10.9  24.8   9.5    87.1%     0.0%      12.8%        85.9%
Shift workers         28    31.2  20.4  26.4    84.7%     1.3%      14.0%        84.5%  left out
Single parents        28    32.0  20.6  27.6    86.1%     2.0%      11.9%        85.9%

Year by year, with the tokens per family at each year's end
Year  Tokens  Success
   1    12.4    86.2%
Over all trials: 10,080 granted - 1,176 in dues - 1,614 departed = 7,290 held.

Every policy
   Grant  Dues   Cap  Tokens   Out  Success  Hoarded  No sitter  Left out
       6     0  none     6.3  20.9    70.7%    29.3%       0.0%  Regulars, Weekenders, Shift workers, Single parents
      10     0  none    10.3  27.4    92.9%     6.8%       0.3%  Single parents
      14     0  none    14.3  24.2    81.8%     0.3%      17.9%  every kind
       6     2  none     4.5  19.3    65.4%    34.5%       0.0%  Regulars, Weekenders, Shift workers, Single parents
      10     2  none     8.4  26.7    90.2%     9.5%       0.2%  Single parents
>     14     2  none    12.4  25.5    86.2%     0.7%      13.0%  Weekenders, Shift workers
