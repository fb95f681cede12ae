42 families over 5 years: 12 policies, with 4 trials each (seed 1).

Recommended: no top-up or levy, a newcomer's grant of 9 tokens, no dues and no cap.
A family enjoys 23.6 evenings out a year, which is 80.4% of its wishes.
This gives every kind of family 71% of its wishes or more.
The circle holds 489 tokens today, and would start with 489.
Without --prefer-plain, it would be a levy of 1 now, a newcomer's grant of 10 tokens, no dues and no cap, with 23.8 evenings out a year.

How each kind fares, in evenings per family per year
Kind            Families  Wished  Sits   Out  Success  Hoarded  No sitter  Worst trial
Regulars              16    31.7  26.6  26.8    84.4%     1.4%      14.2%        82.4%
Weekenders            10    38.9  29.0  31.0    79.7%     9.4%      10.8%        78.2%
Homebodies             8    11.3  14.3   9.4    83.3%     0.1%      16.6%        81.2%
Shift workers          4    30.3  20.5  22.1    72.7%     6.1%      21.2%        72.2%
Single parents         4    31.6  20.4  22.7    71.8%    17.9%      10.2%        70.5%

Year by year, with the tokens per family at each year's end
Year  Tokens  Success
   1    11.4    81.7%
   2    11.3    78.6%
   3    10.8    82.1%
   4    10.9    79.3%
   5    11.1    80.3%
Over all trials: 1,956 opening + 1,665 granted - 0 in dues - 1,753 departed = 1,868 held.

Other one-offs
   One-off  Grant  Dues   Cap  Tokens   Out  Success  Hoarded  No sitter  Left out
        -2      9     0  none    10.5  23.8    80.9%    10.4%       8.6%  Single parents
        -1      9     0  none    10.8  23.9    81.2%     8.0%      10.7%  Single parents
>        0      9     0  none    11.1  23.6    80.4%     6.0%      13.6%

Other grants
   One-off  Grant  Dues   Cap  Tokens   Out  Success  Hoarded  No sitter  Left out
         0      7     0  none     9.8  23.6    80.2%     9.3%      10.4%  Single parents
         0      8     0  none    10.5  23.7    80.6%     7.4%      11.9%  Single parents
>        0      9     0  none    11.1  23.6    80.4%     6.0%      13.6%
         0     10     0  none    11.8  23.5    79.7%     4.8%      15.4%
