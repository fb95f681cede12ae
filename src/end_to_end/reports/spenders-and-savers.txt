22 families over 5 years: 464 policies, with 4 trials each (seed 1).

Recommended: a top-up of 5 now, no dues and no cap.
A family enjoys 19.4 evenings out a year, which is 92.0% of its wishes.
This gives every kind of family 70% of its wishes or more.
The circle holds 292 tokens today, and would start with 402.
No active kind has stays_years, so the newcomer's grant wasn't put to the test.

How each kind fares, in evenings per family per year
Kind      Families  Wished  Sits   Out  Success  Hoarded  No sitter  Worst trial
Spenders        12    20.9  18.9  18.9    90.2%     5.5%       4.2%        88.5%
Savers          10    21.2  19.9  20.0    94.1%     1.6%       4.2%        92.6%

Year by year, with the tokens per family at each year's end
Year  Tokens  Success
   1    18.3    93.5%
   2    18.3    90.6%
   3    18.3    93.2%
   4    18.3    91.1%
   5    18.3    91.7%
Over all trials: 1,168 opening + 440 granted - 0 in dues - 0 departed = 1,608 held.

Other one-offs
   One-off  Grant  Dues   Cap  Tokens   Out  Success  Hoarded  No sitter  Left out
       -26      1     0  none     0.9   1.1     5.0%    95.0%       0.0%  every kind
       -24      1     0  none     1.8   2.3    10.9%    89.1%       0.0%  every kind
       -22      1     0  none     2.7   3.5    16.5%    83.5%       0.0%  every kind
       -20      1     0  none     3.6   4.6    21.7%    78.2%       0.0%  every kind
       -17      1     0  none     5.0   6.3    29.8%    70.1%       0.0%  every kind
       -15      1     0  none     5.9   7.5    35.4%    64.5%       0.0%  every kind
       -13      1     0  none     6.8   8.6    41.0%    58.9%       0.0%  every kind
       -11      1     0  none     7.7   9.9    47.0%    52.9%       0.0%  every kind
        -9      1     0  none     8.6  11.0    52.3%    47.6%       0.0%  every kind
        -6      1     0  none    10.0  12.7    60.4%    39.5%       0.1%  every kind
        -4      1     0  none    10.9  13.8    65.7%    34.1%       0.2%  every kind
        -2      1     0  none    11.8  14.9    70.8%    28.7%       0.4%  Spenders
        -1      1     0  none    12.3  15.4    73.0%    26.5%       0.5%
         0      1     0  none    13.3  16.5    78.2%    21.0%       0.8%
        +1      1     0  none    14.3  17.4    82.7%    16.2%       1.0%
        +2      1     0  none    15.3  18.2    86.4%    12.1%       1.5%
        +3      1     0  none    16.3  18.8    89.2%     8.6%       2.1%
        +4      1     0  none    17.3  19.2    91.4%     5.7%       2.9%
>       +5      1     0  none    18.3  19.4    92.0%     3.7%       4.2%
        +6      1     0  none    19.3  19.3    91.7%     2.3%       6.0%
        +7      1     0  none    20.3  19.0    90.4%     1.2%       8.4%
        +8      1     0  none    21.3  18.5    88.0%     0.6%      11.3%
        +9      1     0  none    22.3  17.7    83.9%     0.3%      15.8%
       +10      1     0  none    23.3  16.5    78.6%     0.0%      21.3%
       +11      1     0  none    24.3  15.1    71.8%     0.0%      28.1%
       +12      1     0  none    25.3  13.4    63.7%     0.0%      36.3%  every kind
       +13      1     0  none    26.3  11.4    54.2%     0.0%      45.7%  every kind
       +14      1     0  none    27.3   9.0    42.6%     0.0%      57.3%  every kind
       +16      1     0  none    29.3   3.6    16.9%     0.0%      83.0%  every kind

Other dues
   One-off  Grant  Dues   Cap  Tokens   Out  Success  Hoarded  No sitter  Left out
>       +5      1     0  none    18.3  19.4    92.0%     3.7%       4.2%
        +5      1     1  none    13.3  18.6    88.1%     9.6%       2.3%
        +5      1     2  none     8.4  16.2    77.0%    21.5%       1.4%
        +5      1     4  none     1.0  10.2    48.5%    50.9%       0.6%  every kind

Other caps
   One-off  Grant  Dues   Cap  Tokens   Out  Success  Hoarded  No sitter  Left out
>       +5      1     0  none    18.3  19.4    92.0%     3.7%       4.2%
        +5      1     0    18    16.0   2.4    11.3%    16.2%      72.5%  every kind
        +5      1     0    14    16.0   2.0     9.6%    16.3%      74.1%  every kind
        +5      1     0    11    16.0   1.2     5.6%    12.1%      82.2%  every kind
