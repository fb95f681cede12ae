42 families over 1 year: 6,840 policies, with 2 trials each (seed 1).

Recommended: a top-up of 6 now, a newcomer's grant of 16 tokens, no dues and no cap.
A family enjoys 24.6 evenings out a year, which is 85.6% of its wishes.
This gives every kind of family 70% of its wishes or more.
The circle holds 111 tokens today, and would start with 363.
The supply hasn't settled: tokens per family go from 8.6 to 10.0 in the last year. Try more --years.

How each kind fares, in evenings per family per year
Kind            Families  Wished  Sits   Out  Success  Hoarded  No sitter  Worst trial
Regulars              16    30.8  26.3  27.7    89.9%     3.4%       6.7%        89.3%
Weekenders            10    37.8  27.1  32.0    84.6%     9.5%       5.8%        83.4%
Homebodies             8    10.8  24.7   9.8    90.1%     0.6%       9.2%        88.6%
Shift workers          4    30.9  19.3  24.3    78.5%    13.4%       8.1%        76.6%
Single parents         4    31.3  16.4  23.6    75.6%    20.4%       4.0%        73.3%

Year by year, with the tokens per family at each year's end
Year  Tokens  Success
   1    10.0    85.6%
Over all trials: 222 opening + 744 granted - 0 in dues - 128 departed = 838 held.

Other one-offs
   One-off  Grant  Dues   Cap  Tokens   Out  Success  Hoarded  No sitter  Left out
        -3     16     0  none     3.1   6.8    23.5%    76.4%       0.0%  every kind
        -1     16     0  none     4.2  10.7    37.3%    62.6%       0.1%  every kind
         0     16     0  none     5.0  13.4    46.8%    52.8%       0.4%  Regulars, Weekenders, Shift workers, Single parents
        +1     16     0  none     5.8  16.2    56.5%    42.9%       0.6%  Regulars, Weekenders, Shift workers, Single parents
        +2     16     0  none     6.7  19.0    66.0%    33.0%       1.0%  Regulars, Weekenders, Shift workers, Single parents
        +3     16     0  none     7.5  21.2    73.8%    24.5%       1.7%  Shift workers, Single parents
        +4     16     0  none     8.3  22.8    79.4%    17.7%       2.9%  Single parents
        +5     16     0  none     9.1  23.8    82.9%    12.7%       4.3%
>       +6     16     0  none    10.0  24.6    85.6%     7.9%       6.5%
        +7     16     0  none    10.8  24.4    85.1%     5.4%       9.5%
        +8     16     0  none    11.7  23.8    83.0%     3.1%      13.9%
        +9     16     0  none    12.5  23.0    80.0%     1.2%      18.7%
       +10     16     0  none    13.3  21.5    74.8%     0.2%      24.9%  Homebodies
       +11     16     0  none    14.1  19.6    68.3%     0.0%      31.6%  Weekenders, Homebodies, Shift workers, Single parents
       +12     16     0  none    14.9  17.3    60.1%     0.0%      39.9%  every kind
       +13     16     0  none    15.8  14.8    51.4%     0.0%      48.6%  every kind
       +14     16     0  none    16.6  11.6    40.5%     0.0%      59.4%  every kind
       +15     16     0  none    17.5   8.6    30.0%     0.0%      70.0%  every kind
       +16     16     0  none    18.3   6.2    21.4%     0.0%      78.5%  every kind

Other grants
   One-off  Grant  Dues   Cap  Tokens   Out  Success  Hoarded  No sitter  Left out
        +6      1     0  none     7.5  23.4    81.4%    15.1%       3.4%  Single parents
        +6      2     0  none     7.7  23.6    82.2%    14.2%       3.6%  Single parents
        +6      3     0  none     7.9  23.8    82.9%    13.2%       3.9%  Single parents
        +6      4     0  none     8.0  24.0    83.4%    12.6%       3.9%  Single parents
        +6      5     0  none     8.2  24.1    83.9%    11.7%       4.3%  Single parents
        +6      6     0  none     8.4  24.2    84.2%    11.5%       4.3%
        +6      7     0  none     8.5  24.3    84.5%    11.0%       4.5%
        +6      8     0  none     8.7  24.3    84.8%    10.5%       4.6%
        +6      9     0  none     8.8  24.3    84.8%    10.3%       4.9%
        +6     10     0  none     9.0  24.4    85.1%     9.8%       5.1%
        +6     11     0  none     9.2  24.5    85.3%     9.5%       5.1%
        +6     12     0  none     9.3  24.5    85.4%     9.2%       5.3%
        +6     13     0  none     9.5  24.5    85.5%     8.9%       5.5%
        +6     14     0  none     9.7  24.5    85.5%     8.6%       5.9%
        +6     15     0  none     9.8  24.5    85.5%     8.2%       6.3%
>       +6     16     0  none    10.0  24.6    85.6%     7.9%       6.5%
        +6     17     0  none    10.1  24.6    85.6%     7.6%       6.8%
        +6     18     0  none    10.3  24.5    85.4%     7.4%       7.2%
        +6     19     0  none    10.5  24.5    85.4%     7.1%       7.5%
        +6     20     0  none    10.6  24.5    85.5%     6.8%       7.6%
        +6     21     0  none    10.8  24.6    85.6%     6.7%       7.7%
        +6     22     0  none    10.9  24.5    85.5%     6.6%       7.9%
        +6     23     0  none    11.1  24.5    85.3%     6.7%       7.9%
        +6     24     0  none    11.3  24.5    85.3%     6.8%       7.9%
        +6     25     0  none    11.4  24.5    85.3%     6.7%       8.0%
        +6     26     0  none    11.6  24.5    85.2%     6.6%       8.2%
        +6     27     0  none    11.8  24.4    85.1%     6.5%       8.4%
        +6     28     0  none    11.9  24.4    85.0%     6.2%       8.8%
        +6     29     0  none    12.1  24.4    84.8%     6.2%       8.9%
        +6     30     0  none    12.2  24.3    84.8%     6.1%       9.0%

Other dues
   One-off  Grant  Dues   Cap  Tokens   Out  Success  Hoarded  No sitter  Left out
>       +6     16     0  none    10.0  24.6    85.6%     7.9%       6.5%
        +6     16     1  none     9.0  24.6    85.6%     7.9%       6.5%
        +6     16     2  none     8.1  24.3    84.8%     9.9%       5.3%
        +6     16     4  none     6.3  22.8    79.3%    17.3%       3.3%  Shift workers, Single parents

Other caps
   One-off  Grant  Dues   Cap  Tokens   Out  Success  Hoarded  No sitter  Left out
>       +6     16     0  none    10.0  24.6    85.6%     7.9%       6.5%
        +6     16     0    25    10.0  24.5    85.5%     7.8%       6.7%
        +6     16     0    20     9.9  24.4    84.8%     6.0%       9.1%
