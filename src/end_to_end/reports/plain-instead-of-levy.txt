42 families over 5 years: 36 policies, with 4 trials each (seed 1).

Recommended: no top-up or levy, a newcomer's grant of 8 tokens, no dues and no cap.
A family enjoys 23.7 evenings out a year, which is 80.6% of its wishes.
This gives every kind of family 65% of its wishes or more.
The circle holds 489 tokens today, and would start with 489.
Without --prefer-plain, it would be a levy of 1 now, a newcomer's grant of 9 tokens, no dues and no cap, with 23.9 evenings out a year.

How each kind fares, in evenings per family per year
Kind            Families  Wished  Sits   Out  Success  Hoarded  No sitter  Worst trial
Regulars              16    31.7  26.8  27.0    85.2%     2.3%      12.4%        83.0%
Weekenders            10    38.9  28.8  30.8    79.0%    11.6%       9.4%        77.1%
Homebodies             8    11.3  14.5   9.6    85.2%     0.1%      14.7%        83.8%
Shift workers          4    30.3  20.8  22.4    73.6%     7.3%      19.0%        72.6%
Single parents         4    31.6  20.0  22.3    70.4%    20.7%       8.9%        69.1%

Year by year, with the tokens per family at each year's end
Year  Tokens  Success
   1    11.2    82.0%
   2    10.9    79.2%
   3    10.3    82.3%
   4    10.3    79.2%
   5    10.5    80.4%
Over all trials: 1,956 opening + 1,480 granted - 0 in dues - 1,680 departed = 1,756 held.

Other one-offs
   One-off  Grant  Dues   Cap  Tokens   Out  Success  Hoarded  No sitter  Left out
        -2      8     0  none     9.8  23.6    80.1%    12.6%       7.2%
        -1      8     0  none    10.1  23.8    80.8%     9.9%       9.3%
>        0      8     0  none    10.5  23.7    80.6%     7.4%      11.9%

Other grants
   One-off  Grant  Dues   Cap  Tokens   Out  Success  Hoarded  No sitter  Left out
         0      7     0  none     9.8  23.6    80.2%     9.3%      10.4%
>        0      8     0  none    10.5  23.7    80.6%     7.4%      11.9%
         0      9     0  none    11.1  23.6    80.4%     6.0%      13.6%

Other dues
   One-off  Grant  Dues   Cap  Tokens   Out  Success  Hoarded  No sitter  Left out
>        0      8     0  none    10.5  23.7    80.6%     7.4%      11.9%
         0      8     1  none     7.0  22.3    76.0%    16.5%       7.5%  Single parents

Other caps
   One-off  Grant  Dues   Cap  Tokens   Out  Success  Hoarded  No sitter  Left out
>        0      8     0  none    10.5  23.7    80.6%     7.4%      11.9%
         0      8     0    20    10.0  23.1    78.4%     4.2%      17.3%
