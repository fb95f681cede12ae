42 families over 2 years: 6 policies, with 3 trials each (seed 1).

Recommended: a top-up of 7 now, a newcomer's grant of 10 tokens, no dues and no cap.
A family enjoys 24.0 evenings out a year, which is 81.9% of its wishes.
This gives every kind of family 40% of its wishes or more.
The circle holds 111 tokens today, and would start with 405.

How each kind fares, in evenings per family per year
Kind            Families  Wished  Sits   Out  Success  Hoarded  No sitter  Worst trial
Regulars              16    31.8  26.6  27.6    86.8%     4.1%       9.0%        86.4%
Weekenders            10    38.3  28.1  31.0    80.7%    11.3%       7.9%        78.7%
Homebodies             8    10.8  18.3   9.3    86.8%     0.2%      13.0%        85.3%
Shift workers          4    30.7  19.6  22.4    72.9%    12.8%      14.3%        70.4%
Single parents         4    31.7  18.9  22.8    71.7%    22.9%       5.4%        68.7%

Year by year, with the tokens per family at each year's end
Year  Tokens  Success
   1     9.9    84.7%
   2    10.3    79.3%
Over all trials: 333 opening + 1,422 granted - 0 in dues - 458 departed = 1,297 held.

Other one-offs
   One-off  Grant  Dues   Cap  Tokens   Out  Success  Hoarded  No sitter  Left out
         0     10     0  none     5.6  12.9    44.2%    55.4%       0.4%  Weekenders, Shift workers, Single parents
>       +7     10     0  none    10.3  24.0    81.9%     8.9%       9.1%
        +8     10     0  none    10.9  23.8    81.3%     6.0%      12.6%

Other grants
   One-off  Grant  Dues   Cap  Tokens   Out  Success  Hoarded  No sitter  Left out
        +7      9     0  none    10.0  24.0    81.9%     9.4%       8.6%
>       +7     10     0  none    10.3  24.0    81.9%     8.9%       9.1%
