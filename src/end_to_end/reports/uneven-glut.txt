20 families over 5 years: 176 policies, with 4 trials each (seed 1).

Recommended: a levy of 48 now, no dues and a cap of 11.
A family enjoys 18.3 evenings out a year, which is 87.5% of its wishes.
This gives every kind of family 70% of its wishes or more.
The circle holds 600 tokens today, and would start with 120.
No active kind has stays_years, so the newcomer's grant wasn't put to the test.

How each kind fares, in evenings per family per year
Kind  Families  Wished  Sits   Out  Success  Hoarded  No sitter  Worst trial
All         20    20.9  18.3  18.3    87.5%     7.5%       5.0%        86.7%

Year by year, with the tokens per family at each year's end
Year  Tokens  Success
   1     6.0    84.4%
   2     6.0    88.2%
   3     6.0    89.1%
   4     6.0    87.7%
   5     6.0    88.0%
Over all trials: 2,400 opening + 0 granted - 1,920 in dues - 0 departed = 480 held.

Other one-offs
   One-off  Grant  Dues  Cap  Tokens   Out  Success  Hoarded  No sitter  Left out
       -58      1     0   11     1.0   5.1    24.4%    75.6%       0.0%  every kind
       -56      1     0   11     2.0   9.9    47.3%    52.6%       0.0%  every kind
       -54      1     0   11     3.0  13.6    64.9%    34.7%       0.3%  every kind
       -52      1     0   11     4.0  16.0    76.4%    22.6%       1.0%
       -50      1     0   11     5.0  17.6    83.9%    13.7%       2.3%
>      -48      1     0   11     6.0  18.3    87.5%     7.5%       5.0%
       -46      1     0   11     7.0  18.3    87.3%     4.0%       8.6%
       -44      1     0   11     8.0  17.4    83.1%     2.0%      14.8%
       -42      1     0   11     9.0  15.4    73.8%     1.3%      24.8%
       -40      1     0   11    10.0  11.7    56.0%     1.1%      42.8%  every kind
       -38      1     0   11    11.0   2.9    13.9%     1.1%      85.0%  every kind
       -36      1     0   11    12.0   2.1    10.1%     1.1%      88.7%  every kind
       -34      1     0   11    13.0   2.0     9.5%     1.1%      89.3%  every kind
       -32      1     0   11    14.0   2.0     9.4%     1.1%      89.5%  every kind
         0      1     0   11    30.0   2.0     9.3%     1.1%      89.5%  every kind
        +1      1     0   11    30.5   1.8     8.7%     0.7%      90.6%  every kind
        +2      1     0   11    31.0   1.7     8.0%     0.4%      91.6%  every kind
        +3      1     0   11    31.5   1.5     7.1%     0.2%      92.6%  every kind
        +4      1     0   11    32.0   1.3     6.4%     0.0%      93.5%  every kind
        +5      1     0   11    32.5   1.2     5.5%     0.0%      94.4%  every kind
        +6      1     0   11    33.0   1.0     4.6%     0.0%      95.4%  every kind
        +7      1     0   11    33.5   0.8     3.8%     0.0%      96.1%  every kind

Other dues
   One-off  Grant  Dues  Cap  Tokens   Out  Success  Hoarded  No sitter  Left out
>      -48      1     0   11     6.0  18.3    87.5%     7.5%       5.0%
       -48      1     1   11     1.2  15.0    71.9%    26.4%       1.6%
       -48      1     2   11     0.0   8.2    39.1%    60.2%       0.7%  every kind
       -48      1     4   11     0.0   4.0    19.0%    80.7%       0.2%  every kind

Other caps
   One-off  Grant  Dues   Cap  Tokens   Out  Success  Hoarded  No sitter  Left out
       -48      1     0  none     6.0  18.3    87.4%     8.0%       4.5%
>      -48      1     0    11     6.0  18.3    87.5%     7.5%       5.0%
