42 families over 5 years: 4 policies, with 32 trials each (seed 1).

Recommended: no top-up or levy, a newcomer's grant of 17 tokens, no dues and no cap.
A family enjoys 19.3 evenings out a year, which is 66.0% of its wishes.
This gives every kind of family 55% of its wishes or more.
The circle holds 111 tokens today, and would start with 111.
The supply hasn't settled: tokens per family go from 11.8 to 13.2 in the last year. Try more --years.
In year 1, the circle as a whole gets only 45.5% of its wishes.
Without --prefer-plain, it would be a top-up of 8 now, a newcomer's grant of 9 tokens, no dues and no cap, with 23.6 evenings out a year.

How each kind fares, in evenings per family per year
Kind            Families  Wished  Sits   Out  Success  Hoarded  No sitter  Worst trial
Regulars              16    31.2  21.8  22.1    70.6%    21.2%       8.1%        63.9%
Weekenders            10    39.0  22.6  24.1    61.7%    31.6%       6.6%        52.1%
Homebodies             8    10.9  14.3   9.2    84.2%     4.5%      11.2%        76.4%
Shift workers          4    30.9  15.1  18.1    58.4%    27.6%      13.9%        49.2%
Single parents         4    31.3  15.0  17.5    56.1%    37.9%       6.0%        45.3%

Year by year, with the tokens per family at each year's end
Year  Tokens  Success
   1     5.1    45.5%
   2     7.7    59.2%
   3    10.0    73.2%
   4    11.8    77.7%
   5    13.2    74.3%
Over all trials: 3,552 opening + 24,531 granted - 0 in dues - 10,339 departed = 17,744 held.

Other one-offs
   One-off  Grant  Dues   Cap  Tokens   Out  Success  Hoarded  No sitter  Left out
>        0     17     0  none    13.2  19.3    66.0%    25.7%       8.2%
        +8     17     0  none    16.0  19.8    67.6%     1.8%      30.5%

Other grants
   One-off  Grant  Dues   Cap  Tokens   Out  Success  Hoarded  No sitter  Left out
         0      9     0  none     7.8  15.4    52.6%    46.3%       1.0%  Weekenders, Shift workers, Single parents
>        0     17     0  none    13.2  19.3    66.0%    25.7%       8.2%
