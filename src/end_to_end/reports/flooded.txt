42 families over 2 years: 72 policies, with 3 trials each (seed 1).

Recommended: a levy of 7 now, a newcomer's grant of 9 tokens, no dues and no cap.
A family enjoys 23.1 evenings out a year, which is 79.0% of its wishes.
This gives every kind of family 70% of its wishes or more.
The circle holds 782 tokens today, and would start with 493.

How each kind fares, in evenings per family per year
Kind            Families  Wished  Sits   Out  Success  Hoarded  No sitter  Worst trial
Regulars              16    31.8  25.4  26.1    82.2%     1.0%      16.8%        79.2%
Weekenders            10    38.3  28.5  30.4    79.3%     6.5%      14.2%        78.2%
Homebodies             8    10.8  13.7   8.8    82.1%     0.8%      17.1%        80.6%
Shift workers          4    30.7  21.5  21.5    70.1%     9.9%      20.0%        68.9%
Single parents         4    31.7  20.9  22.7    71.6%    16.4%      12.0%        68.7%

Year by year, with the tokens per family at each year's end
Year  Tokens  Success
   1    11.7    80.3%
   2    11.4    77.7%
Over all trials: 2,346 opening + 486 granted - 867 in dues - 534 departed = 1,431 held.

Every policy
   One-off  Grant  Dues   Cap  Tokens   Out  Success  Hoarded  No sitter  Left out
        -9      9     0  none    10.2  23.5    80.3%    10.7%       8.9%  Shift workers, Single parents
        -9     10     0  none    10.5  23.6    80.5%     9.8%       9.7%  Shift workers, Single parents
        -9      9     0    30    10.2  23.5    80.3%    10.7%       8.9%  Shift workers, Single parents
        -9     10     0    30    10.5  23.6    80.5%     9.8%       9.7%  Shift workers, Single parents
        -9      9     0    15     9.9  22.6    77.2%     5.0%      17.7%  Shift workers
        -9     10     0    15    10.2  22.4    76.6%     4.5%      18.9%  Shift workers
        -9      9     1  none     8.4  23.3    79.5%    13.2%       7.2%  Shift workers, Single parents
        -9     10     1  none     8.8  23.3    79.8%    12.3%       7.9%  Shift workers, Single parents
        -9      9     1    30     8.4  23.3    79.5%    13.2%       7.2%  Shift workers, Single parents
        -9     10     1    30     8.8  23.3    79.8%    12.3%       7.9%  Shift workers, Single parents
        -9      9     1    15     8.1  22.9    78.3%     6.7%      14.9%  Shift workers
        -9     10     1    15     8.5  22.9    78.2%     6.0%      15.7%  Shift workers
        -8      9     0  none    10.8  23.5    80.3%     7.9%      11.7%  Shift workers
        -8     10     0  none    11.1  23.5    80.3%     7.2%      12.5%  Shift workers
        -8      9     0    30    10.8  23.5    80.3%     7.9%      11.7%  Shift workers
        -8     10     0    30    11.1  23.5    80.3%     7.2%      12.5%  Shift workers
        -8      9     0    15    10.4  21.7    74.2%     2.7%      23.0%  Shift workers
        -8     10     0    15    10.7  21.4    73.2%     2.5%      24.2%  Shift workers
        -8      9     1  none     9.0  23.4    80.0%    10.0%       9.9%  Shift workers, Single parents
        -8     10     1  none     9.4  23.5    80.3%     9.1%      10.5%  Shift workers, Single parents
        -8      9     1    30     9.0  23.4    80.0%    10.0%       9.9%  Shift workers, Single parents
        -8     10     1    30     9.4  23.5    80.3%     9.1%      10.5%  Shift workers, Single parents
        -8      9     1    15     8.6  22.4    76.5%     3.9%      19.5%  Shift workers
        -8     10     1    15     9.0  22.1    75.6%     3.5%      20.8%  Shift workers
>       -7      9     0  none    11.4  23.1    79.0%     5.2%      15.8%
        -7     10     0  none    11.7  22.9    78.4%     4.8%      16.8%  Shift workers
        -7      9     0    30    11.4  23.1    79.0%     5.2%      15.8%
        -7     10     0    30    11.7  22.9    78.4%     4.8%      16.8%  Shift workers
        -7      9     0    15    11.0  20.2    69.1%     1.6%      29.3%  Homebodies, Shift workers, Single parents
        -7     10     0    15    11.4  19.8    67.7%     1.4%      30.9%  every kind
        -7      9     1  none     9.6  23.3    79.6%     6.9%      13.5%  Shift workers
        -7     10     1  none    10.0  23.2    79.5%     6.1%      14.4%  Shift workers
        -7      9     1    30     9.6  23.3    79.6%     6.9%      13.5%  Shift workers
        -7     10     1    30    10.0  23.2    79.5%     6.1%      14.4%  Shift workers
        -7      9     1    15     9.3  21.1    72.0%     2.2%      25.7%  Shift workers
        -7     10     1    15     9.6  20.7    70.7%     1.9%      27.3%  Homebodies, Shift workers, Single parents
        -6      9     0  none    12.0  22.4    76.7%     3.4%      19.9%  Shift workers
        -6     10     0  none    12.3  22.3    76.1%     2.9%      20.9%  Shift workers
        -6      9     0    30    12.0  22.4    76.7%     3.4%      19.9%  Shift workers
        -6     10     0    30    12.3  22.3    76.1%     2.9%      20.9%  Shift workers
        -6      9     0    15    11.6  18.3    62.5%     0.7%      36.7%  every kind
        -6     10     0    15    11.9  17.8    60.8%     0.6%      38.5%  every kind
        -6      9     1  none    10.2  22.8    77.9%     4.4%      17.6%  Shift workers
        -6     10     1  none    10.5  22.6    77.2%     4.0%      18.8%  Shift workers
        -6      9     1    30    10.2  22.8    77.9%     4.4%      17.6%  Shift workers
        -6     10     1    30    10.5  22.6    77.2%     4.0%      18.8%  Shift workers
        -6      9     1    15     9.8  19.4    66.4%     1.2%      32.4%  every kind
        -6     10     1    15    10.2  19.0    64.8%     1.1%      34.0%  every kind
         0      9     0  none    15.7  11.1    37.8%     0.0%      62.1%  every kind
         0     10     0  none    16.1  10.3    35.3%     0.0%      64.6%  every kind
         0      9     0    30    15.7  11.1    37.8%     0.0%      62.1%  every kind
         0     10     0    30    16.1  10.3    35.3%     0.0%      64.6%  every kind
         0      9     0    15    15.4   3.6    12.2%     0.0%      87.8%  every kind
         0     10     0    15    15.8   3.0    10.3%     0.0%      89.7%  every kind
         0      9     1  none    13.9  12.5    42.7%     0.0%      57.2%  every kind
         0     10     1  none    14.3  11.9    40.6%     0.0%      59.3%  every kind
         0      9     1    30    13.9  12.5    42.7%     0.0%      57.2%  every kind
         0     10     1    30    14.3  11.9    40.6%     0.0%      59.3%  every kind
         0      9     1    15    13.6   5.0    17.1%     0.0%      82.8%  every kind
         0     10     1    15    14.0   4.4    15.0%     0.0%      85.0%  every kind
        +5      9     0  none    19.0   3.5    11.8%     0.0%      88.1%  every kind
        +5     10     0  none    19.3   3.1    10.7%     0.0%      89.2%  every kind
        +5      9     0    30    18.6   3.5    11.9%     0.0%      88.0%  every kind
        +5     10     0    30    19.0   3.2    10.7%     0.0%      89.2%  every kind
        +5      9     0    15    16.1   2.2     7.5%     0.0%      92.5%  every kind
        +5     10     0    15    16.4   1.8     6.1%     0.0%      93.8%  every kind
        +5      9     1  none    17.2   4.3    14.6%     0.0%      85.4%  every kind
        +5     10     1  none    17.6   3.8    13.1%     0.0%      86.9%  every kind
        +5      9     1    30    16.8   4.4    14.9%     0.0%      85.0%  every kind
        +5     10     1    30    17.2   3.9    13.4%     0.0%      86.6%  every kind
        +5      9     1    15    14.3   3.1    10.5%     0.0%      89.5%  every kind
        +5     10     1    15    14.7   2.6     8.9%     0.0%      91.1%  every kind
