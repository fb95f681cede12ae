85 families over 1 year: 6,840 policies, with 1 trial each (seed 1).

Recommended: a top-up of 7 now, a newcomer's grant of 16 tokens, no dues and a cap of 25.
A family enjoys 12.4 evenings out a year, which is 86.0% of its wishes.
This gives every kind of family 70% of its wishes or more.
The circle holds 4,411 tokens today, and would start with 4,705.

How each kind fares, in evenings per family per year
Kind            Families  Wished  Sits   Out  Success  Hoarded  No sitter  Worst trial
Regulars              16    29.9  25.6  27.0    90.1%     1.0%       8.8%        90.1%
Weekenders            10    40.6  30.6  34.8    85.7%     8.6%       5.7%        85.7%
Homebodies             8    10.6  24.3   9.4    88.2%     1.2%      10.6%        88.2%
Shift workers          4    30.8  19.0  24.0    78.0%     9.8%      12.2%        78.0%
Single parents         4    33.8  18.0  26.5    78.5%    17.8%       3.7%        78.5%
Dormant               43     0.0   0.0   0.0   100.0%     0.0%       0.0%       100.0%

Year by year, with the tokens per family at each year's end
Year  Tokens  Success
   1    55.9    86.0%
Over all trials: 4,411 opening + 422 granted - 0 in dues - 82 departed = 4,751 held.

Other one-offs
   One-off  Grant  Dues  Cap  Tokens   Out  Success  Hoarded  No sitter  Left out
        -3     16     0   25    50.6   3.2    22.3%    77.6%       0.0%  Regulars, Weekenders, Homebodies, Shift workers, Single parents
        -1     16     0   25    52.2   5.2    35.9%    64.0%       0.0%  Regulars, Weekenders, Homebodies, Shift workers, Single parents
         0     16     0   25    53.0   6.7    46.3%    53.3%       0.3%  Regulars, Weekenders, Shift workers, Single parents
        +1     16     0   25    53.4   8.2    56.7%    42.5%       0.7%  Regulars, Weekenders, Shift workers, Single parents
        +2     16     0   25    53.9   9.5    65.8%    33.2%       0.9%  Weekenders, Shift workers, Single parents
        +3     16     0   25    54.3  10.4    72.3%    26.1%       1.6%  Weekenders, Shift workers, Single parents
        +4     16     0   25    54.6  11.2    77.3%    19.9%       2.8%  Shift workers, Single parents
        +5     16     0   25    55.0  11.8    81.5%    14.2%       4.2%
        +6     16     0   25    55.5  12.3    85.4%     8.8%       5.8%
>       +7     16     0   25    55.9  12.4    86.0%     6.3%       7.7%
        +8     16     0   25    56.3  11.9    82.1%     3.1%      14.7%
        +9     16     0   25    56.7  11.4    78.8%     1.1%      20.0%
       +10     16     0   25    57.1  10.5    72.6%     0.3%      27.0%  Shift workers, Single parents
       +11     16     0   25    57.5   9.4    65.2%     0.0%      34.8%  Regulars, Weekenders, Homebodies, Shift workers, Single parents
       +12     16     0   25    58.0   7.8    54.3%     0.0%      45.7%  Regulars, Weekenders, Homebodies, Shift workers, Single parents
       +13     16     0   25    58.4   6.3    43.3%     0.0%      56.7%  Regulars, Weekenders, Homebodies, Shift workers, Single parents
       +14     16     0   25    58.8   4.4    30.6%     0.0%      69.4%  Regulars, Weekenders, Homebodies, Shift workers, Single parents
       +15     16     0   25    59.1   3.1    21.4%     0.0%      78.5%  Regulars, Weekenders, Homebodies, Shift workers, Single parents
       +16     16     0   25    59.6   1.8    12.7%     0.0%      87.3%  Regulars, Weekenders, Homebodies, Shift workers, Single parents

Other grants
   One-off  Grant  Dues  Cap  Tokens   Out  Success  Hoarded  No sitter  Left out
        +7      1     0   25    54.6  12.0    82.7%    12.8%       4.5%  Shift workers, Single parents
        +7      2     0   25    54.7  12.0    83.3%    12.1%       4.6%  Single parents
        +7      3     0   25    54.8  12.2    84.2%    11.0%       4.7%  Single parents
        +7      4     0   25    54.9  12.2    84.6%    10.3%       5.0%  Single parents
        +7      5     0   25    55.0  12.3    85.0%     9.7%       5.3%
        +7      6     0   25    55.1  12.3    85.3%     9.2%       5.5%
        +7      7     0   25    55.2  12.4    85.5%     8.5%       5.9%
        +7      8     0   25    55.2  12.4    85.8%     7.9%       6.3%
        +7      9     0   25    55.3  12.4    85.7%     7.8%       6.4%
        +7     10     0   25    55.4  12.4    85.6%     7.5%       6.8%
        +7     11     0   25    55.5  12.4    85.6%     7.2%       7.2%
        +7     12     0   25    55.6  12.4    85.7%     7.1%       7.2%
        +7     13     0   25    55.6  12.4    85.8%     7.0%       7.2%
        +7     14     0   25    55.7  12.4    85.7%     6.8%       7.5%
        +7     15     0   25    55.8  12.4    85.9%     6.5%       7.6%
>       +7     16     0   25    55.9  12.4    86.0%     6.3%       7.7%
        +7     17     0   25    56.0  12.4    85.5%     6.1%       8.3%
        +7     18     0   25    56.1  12.3    85.3%     6.0%       8.6%
        +7     19     0   25    56.1  12.3    85.0%     5.8%       9.1%
        +7     20     0   25    56.2  12.3    85.0%     5.5%       9.4%
        +7     21     0   25    56.3  12.2    84.4%     5.3%      10.3%
        +7     22     0   25    56.4  12.2    84.1%     5.5%      10.4%
        +7     23     0   25    56.5  12.1    84.0%     5.5%      10.5%
        +7     24     0   25    56.5  12.1    83.9%     5.0%      11.1%
        +7     25     0   25    56.6  12.1    83.6%     5.0%      11.3%

Other dues
   One-off  Grant  Dues  Cap  Tokens   Out  Success  Hoarded  No sitter  Left out
>       +7     16     0   25    55.9  12.4    86.0%     6.3%       7.7%
        +7     16     1   25    54.9  12.4    86.0%     6.3%       7.7%
        +7     16     2   25    54.0  12.3    85.4%     8.1%       6.5%
        +7     16     4   25    52.1  11.9    82.5%    13.3%       4.2%  Single parents

Other caps
   One-off  Grant  Dues   Cap  Tokens   Out  Success  Hoarded  No sitter  Left out
        +7     16     0  none    59.4  12.4    85.8%     6.3%       7.9%
>       +7     16     0    25    55.9  12.4    86.0%     6.3%       7.7%
        +7     16     0    20    55.9  12.0    82.9%     4.4%      12.6%
