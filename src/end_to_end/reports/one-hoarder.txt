42 families over 5 years: 37 policies, with 8 trials each (seed 1).

Recommended: a top-up of 7 now, a newcomer's grant of 9 tokens, no dues and no cap.
A family enjoys 23.6 evenings out a year, which is 80.4% of its wishes.
This gives every kind of family 65% of its wishes or more.
The circle holds 905 tokens today, and would start with 1,199.
The supply hasn't settled: tokens per family go from 26.6 to 24.7 in the last year. Try more --years.

How each kind fares, in evenings per family per year
Kind            Families  Wished  Sits   Out  Success  Hoarded  No sitter  Worst trial
Regulars              16    31.6  27.0  26.8    85.0%     2.3%      12.6%        82.7%
Weekenders            10    39.0  29.4  30.9    79.3%    11.5%       9.2%        77.5%
Homebodies             8    11.2  12.9   9.4    84.0%     0.1%      15.8%        78.6%
Shift workers          4    30.2  20.2  21.9    72.5%     7.0%      20.5%        69.5%
Single parents         4    31.4  20.3  22.2    70.6%    20.4%       8.9%        68.8%

Year by year, with the tokens per family at each year's end
Year  Tokens  Success
   1    28.6    84.2%
   2    26.6    80.1%
   3    26.5    80.6%
   4    26.6    78.5%
   5    24.7    78.8%
Over all trials: 7,240 opening + 5,673 granted - 0 in dues - 4,629 departed = 8,284 held.

Other one-offs
   One-off  Grant  Dues   Cap  Tokens   Out  Success  Hoarded  No sitter  Left out
      -758      9     0  none     7.5  12.6    43.0%    56.2%       0.8%  Regulars, Weekenders, Shift workers, Single parents
      -716      9     0  none     8.2  13.1    44.7%    54.2%       1.0%  Regulars, Weekenders, Shift workers, Single parents
      -674      9     0  none     9.0  13.1    44.7%    54.2%       1.0%  Regulars, Weekenders, Shift workers, Single parents
      -632      9     0  none     9.7  13.1    44.7%    54.2%       1.0%  Regulars, Weekenders, Shift workers, Single parents
      -590      9     0  none    10.5  13.1    44.7%    54.2%       1.0%  Regulars, Weekenders, Shift workers, Single parents
      -548      9     0  none    11.2  13.1    44.7%    54.2%       1.0%  Regulars, Weekenders, Shift workers, Single parents
      -506      9     0  none    12.0  13.1    44.7%    54.2%       1.0%  Regulars, Weekenders, Shift workers, Single parents
      -464      9     0  none    12.7  13.1    44.7%    54.2%       1.0%  Regulars, Weekenders, Shift workers, Single parents
      -422      9     0  none    13.5  13.1    44.7%    54.2%       1.0%  Regulars, Weekenders, Shift workers, Single parents
      -380      9     0  none    14.2  13.1    44.7%    54.2%       1.0%  Regulars, Weekenders, Shift workers, Single parents
      -338      9     0  none    15.0  13.1    44.7%    54.2%       1.0%  Regulars, Weekenders, Shift workers, Single parents
      -296      9     0  none    15.7  13.1    44.7%    54.2%       1.0%  Regulars, Weekenders, Shift workers, Single parents
      -254      9     0  none    16.5  13.1    44.7%    54.2%       1.0%  Regulars, Weekenders, Shift workers, Single parents
      -212      9     0  none    17.2  13.1    44.7%    54.2%       1.0%  Regulars, Weekenders, Shift workers, Single parents
      -170      9     0  none    18.0  13.1    44.7%    54.2%       1.0%  Regulars, Weekenders, Shift workers, Single parents
      -128      9     0  none    18.7  13.1    44.7%    54.2%       1.0%  Regulars, Weekenders, Shift workers, Single parents
       -86      9     0  none    19.5  13.1    44.7%    54.2%       1.0%  Regulars, Weekenders, Shift workers, Single parents
       -44      9     0  none    20.2  13.1    44.7%    54.2%       1.0%  Regulars, Weekenders, Shift workers, Single parents
        -6      9     0  none    20.9  13.2    44.9%    54.0%       1.1%  Regulars, Weekenders, Shift workers, Single parents
        -2      9     0  none    21.3  14.8    50.3%    48.3%       1.4%  Regulars, Weekenders, Shift workers, Single parents
         0      9     0  none    22.0  17.5    59.6%    38.2%       2.1%  Regulars, Weekenders, Shift workers, Single parents
        +1      9     0  none    22.4  18.9    64.6%    32.6%       2.8%  Weekenders, Shift workers, Single parents
        +2      9     0  none    22.8  20.4    69.7%    26.5%       3.8%  Weekenders, Shift workers, Single parents
        +3      9     0  none    23.2  21.6    73.6%    21.6%       4.8%  Single parents
        +4      9     0  none    23.6  22.5    76.7%    17.2%       6.1%  Single parents
        +5      9     0  none    23.9  23.2    79.1%    13.2%       7.7%
        +6      9     0  none    24.3  23.5    80.2%    10.1%       9.7%
>       +7      9     0  none    24.7  23.6    80.4%     7.4%      12.2%
        +8      9     0  none    25.0  23.4    79.7%     5.5%      14.7%
        +9      9     0  none    25.3  22.9    78.1%     4.0%      17.8%
       +10      9     0  none    25.6  22.3    75.9%     3.0%      21.0%
       +11      9     0  none    25.9  21.5    73.2%     2.2%      24.5%  Shift workers
       +12      9     0  none    26.2  20.4    69.6%     1.5%      28.9%  Shift workers
       +13      9     0  none    26.6  19.1    65.2%     1.0%      33.7%  Homebodies, Shift workers, Single parents
       +14      9     0  none    26.9  17.6    60.2%     0.7%      39.1%  every kind
       +15      9     0  none    27.3  16.0    54.7%     0.4%      44.8%  every kind
       +16      9     0  none    27.6  14.4    49.2%     0.3%      50.5%  every kind
