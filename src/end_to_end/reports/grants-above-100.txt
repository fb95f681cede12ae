2 families over 3 years: 109 policies, with 1 trial each (seed 1).

Recommended: a grant of 121 tokens, no dues and no cap.
A family enjoys 20.2 evenings out a year, which is 77.5% of its wishes.
This gives every kind of family 70% of its wishes or more.
In year 3, the circle as a whole gets only 32.6% of its wishes.

How each kind fares, in evenings per family per year
Kind    Families  Wished  Sits   Out  Success  Hoarded  No sitter  Worst trial
Goer           1    52.0   0.0  40.3    77.5%    22.4%       0.0%        77.5%
Sitter         1     0.0  40.3   0.0   100.0%     0.0%       0.0%       100.0%

Year by year, with the tokens per family at each year's end
Year  Tokens  Success
   1   121.0   100.0%
   2   121.0   100.0%
   3   121.0    32.6%
Over all trials: 242 granted - 0 in dues - 0 departed = 242 held.

Other grants
   Grant  Dues   Cap  Tokens   Out  Success  Hoarded  No sitter  Left out
       1     0  none     1.0   0.2     0.6%    99.4%       0.0%  Goer
       2     0  none     2.0   0.3     1.2%    98.7%       0.0%  Goer
       3     0  none     3.0   0.5     1.9%    98.1%       0.0%  Goer
       4     0  none     4.0   0.7     2.5%    97.4%       0.0%  Goer
       5     0  none     5.0   0.8     3.2%    96.8%       0.0%  Goer
       6     0  none     6.0   1.0     3.8%    96.2%       0.0%  Goer
       7     0  none     7.0   1.2     4.4%    95.5%       0.0%  Goer
       8     0  none     8.0   1.3     5.1%    94.9%       0.0%  Goer
       9     0  none     9.0   1.5     5.7%    94.2%       0.0%  Goer
      10     0  none    10.0   1.7     6.4%    93.6%       0.0%  Goer
      11     0  none    11.0   1.8     7.0%    92.9%       0.0%  Goer
      12     0  none    12.0   2.0     7.6%    92.3%       0.0%  Goer
      13     0  none    13.0   2.2     8.3%    91.7%       0.0%  Goer
      14     0  none    14.0   2.3     8.9%    91.0%       0.0%  Goer
      15     0  none    15.0   2.5     9.6%    90.4%       0.0%  Goer
      16     0  none    16.0   2.7    10.2%    89.7%       0.0%  Goer
      17     0  none    17.0   2.8    10.8%    89.1%       0.0%  Goer
      18     0  none    18.0   3.0    11.5%    88.5%       0.0%  Goer
      19     0  none    19.0   3.2    12.1%    87.8%       0.0%  Goer
      20     0  none    20.0   3.3    12.8%    87.2%       0.0%  Goer
      21     0  none    21.0   3.5    13.4%    86.5%       0.0%  Goer
      22     0  none    22.0   3.7    14.1%    85.9%       0.0%  Goer
      23     0  none    23.0   3.8    14.7%    85.3%       0.0%  Goer
      24     0  none    24.0   4.0    15.3%    84.6%       0.0%  Goer
      25     0  none    25.0   4.2    16.0%    84.0%       0.0%  Goer
      26     0  none    26.0   4.3    16.6%    83.3%       0.0%  Goer
      27     0  none    27.0   4.5    17.3%    82.7%       0.0%  Goer
      28     0  none    28.0   4.7    17.9%    82.1%       0.0%  Goer
      29     0  none    29.0   4.8    18.5%    81.4%       0.0%  Goer
      30     0  none    30.0   5.0    19.2%    80.8%       0.0%  Goer
      31     0  none    31.0   5.2    19.8%    80.1%       0.0%  Goer
      32     0  none    32.0   5.3    20.5%    79.5%       0.0%  Goer
      33     0  none    33.0   5.5    21.1%    78.8%       0.0%  Goer
      34     0  none    34.0   5.7    21.7%    78.2%       0.0%  Goer
      35     0  none    35.0   5.8    22.4%    77.6%       0.0%  Goer
      36     0  none    36.0   6.0    23.0%    76.9%       0.0%  Goer
      37     0  none    37.0   6.2    23.7%    76.3%       0.0%  Goer
      38     0  none    38.0   6.3    24.3%    75.6%       0.0%  Goer
      39     0  none    39.0   6.5    25.0%    75.0%       0.0%  Goer
      40     0  none    40.0   6.7    25.6%    74.4%       0.0%  Goer
      41     0  none    41.0   6.8    26.2%    73.7%       0.0%  Goer
      42     0  none    42.0   7.0    26.9%    73.1%       0.0%  Goer
      43     0  none    43.0   7.2    27.5%    72.4%       0.0%  Goer
      44     0  none    44.0   7.3    28.2%    71.8%       0.0%  Goer
      45     0  none    45.0   7.5    28.8%    71.2%       0.0%  Goer
      46     0  none    46.0   7.7    29.4%    70.5%       0.0%  Goer
      47     0  none    47.0   7.8    30.1%    69.9%       0.0%  Goer
      48     0  none    48.0   8.0    30.7%    69.2%       0.0%  Goer
      49     0  none    49.0   8.2    31.4%    68.6%       0.0%  Goer
      50     0  none    50.0   8.3    32.0%    67.9%       0.0%  Goer
      51     0  none    51.0   8.5    32.6%    67.3%       0.0%  Goer
      52     0  none    52.0   8.7    33.3%    66.7%       0.0%  Goer
      53     0  none    53.0   8.8    33.9%    66.0%       0.0%  Goer
      54     0  none    54.0   9.0    34.6%    65.4%       0.0%  Goer
      55     0  none    55.0   9.2    35.2%    64.7%       0.0%  Goer
      56     0  none    56.0   9.3    35.8%    64.1%       0.0%  Goer
      57     0  none    57.0   9.5    36.5%    63.5%       0.0%  Goer
      58     0  none    58.0   9.7    37.1%    62.8%       0.0%  Goer
      59     0  none    59.0   9.8    37.8%    62.2%       0.0%  Goer
      60     0  none    60.0  10.0    38.4%    61.5%       0.0%  Goer
      61     0  none    61.0  10.2    39.1%    60.9%       0.0%  Goer
      62     0  none    62.0  10.3    39.7%    60.3%       0.0%  Goer
      63     0  none    63.0  10.5    40.3%    59.6%       0.0%  Goer
      64     0  none    64.0  10.7    41.0%    59.0%       0.0%  Goer
      65     0  none    65.0  10.8    41.6%    58.3%       0.0%  Goer
      66     0  none    66.0  11.0    42.3%    57.7%       0.0%  Goer
      67     0  none    67.0  11.2    42.9%    57.1%       0.0%  Goer
      68     0  none    68.0  11.3    43.5%    56.4%       0.0%  Goer
      69     0  none    69.0  11.5    44.2%    55.8%       0.0%  Goer
      70     0  none    70.0  11.7    44.8%    55.1%       0.0%  Goer
      71     0  none    71.0  11.8    45.5%    54.5%       0.0%  Goer
      72     0  none    72.0  12.0    46.1%    53.8%       0.0%  Goer
      73     0  none    73.0  12.2    46.7%    53.2%       0.0%  Goer
      74     0  none    74.0  12.3    47.4%    52.6%       0.0%  Goer
      75     0  none    75.0  12.5    48.0%    51.9%       0.0%  Goer
      76     0  none    76.0  12.7    48.7%    51.3%       0.0%  Goer
      77     0  none    77.0  12.8    49.3%    50.6%       0.0%  Goer
      78     0  none    78.0  13.0    50.0%    50.0%       0.0%  Goer
      79     0  none    79.0  13.2    50.6%    49.4%       0.0%  Goer
      80     0  none    80.0  13.3    51.2%    48.7%       0.0%  Goer
      81     0  none    81.0  13.5    51.9%    48.1%       0.0%  Goer
      82     0  none    82.0  13.7    52.5%    47.4%       0.0%  Goer
      83     0  none    83.0  13.8    53.2%    46.8%       0.0%  Goer
      84     0  none    84.0  14.0    53.8%    46.2%       0.0%  Goer
      85     0  none    85.0  14.2    54.4%    45.5%       0.0%  Goer
      86     0  none    86.0  14.3    55.1%    44.9%       0.0%  Goer
      87     0  none    87.0  14.5    55.7%    44.2%       0.0%  Goer
      88     0  none    88.0  14.7    56.4%    43.6%       0.0%  Goer
      89     0  none    89.0  14.8    57.0%    42.9%       0.0%  Goer
      90     0  none    90.0  15.0    57.6%    42.3%       0.0%  Goer
      91     0  none    91.0  15.2    58.3%    41.7%       0.0%  Goer
      92     0  none    92.0  15.3    58.9%    41.0%       0.0%  Goer
      93     0  none    93.0  15.5    59.6%    40.4%       0.0%  Goer
      94     0  none    94.0  15.7    60.2%    39.7%       0.0%  Goer
      95     0  none    95.0  15.8    60.8%    39.1%       0.0%  Goer
      96     0  none    96.0  16.0    61.5%    38.5%       0.0%  Goer
      97     0  none    97.0  16.2    62.1%    37.8%       0.0%  Goer
      98     0  none    98.0  16.3    62.8%    37.2%       0.0%  Goer
      99     0  none    99.0  16.5    63.4%    36.5%       0.0%  Goer
     100     0  none   100.0  16.7    64.1%    35.9%       0.0%  Goer
     110     0  none   110.0  18.3    70.5%    29.5%       0.0%
>    121     0  none   121.0  20.2    77.5%    22.4%       0.0%
     133     0  none   133.0  19.5    75.0%     0.0%      25.0%
     146     0  none   146.0  17.3    66.6%     0.0%      33.3%  Goer
     160     0  none   160.0  15.0    57.6%     0.0%      42.3%  Goer
     176     0  none   176.0  12.3    47.4%     0.0%      52.6%  Goer
     193     0  none   193.0   9.5    36.5%     0.0%      63.5%  Goer
     212     0  none   212.0   6.3    24.3%     0.0%      75.6%  Goer
     233     0  none   233.0   2.8    10.8%     0.0%      89.1%  Goer
