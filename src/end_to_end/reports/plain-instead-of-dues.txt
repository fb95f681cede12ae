42 families over 3 years: 8 policies, with 3 trials each (seed 1).

Recommended: a grant of 12 tokens, no dues and no cap.
A family enjoys 22.4 evenings out a year, which is 77.0% of its wishes.
This gives every kind of family 55% of its wishes or more.
Without --prefer-plain, it would be a grant of 12 tokens, dues of 1 a year and no cap, with 23.1 evenings out a year.

How each kind fares, in evenings per family per year
Kind            Families  Wished  Sits   Out  Success  Hoarded  No sitter  Worst trial
Regulars              16    31.3  24.8  24.7    78.7%     0.2%      21.0%        76.9%
Weekenders            10    38.6  26.8  30.0    77.7%     3.8%      18.4%        77.6%
Homebodies             8    10.9  15.5   8.6    78.9%     0.0%      21.0%        77.0%
Shift workers          4    30.8  18.3  21.7    70.3%     3.8%      25.9%        68.9%
Single parents         4    31.0  19.8  22.7    73.0%     9.8%      17.2%        70.3%

Year by year, with the tokens per family at each year's end
Year  Tokens  Success
   1    12.3    78.9%
   2    12.5    75.1%
   3    12.6    77.0%
Over all trials: 2,568 granted - 0 in dues - 985 departed = 1,583 held.

Other grants
   Grant  Dues   Cap  Tokens   Out  Success  Hoarded  No sitter  Left out
>     12     0  none    12.6  22.4    77.0%     2.7%      20.3%
      13     0  none    13.4  20.9    71.9%     1.2%      26.8%

Other dues
   Grant  Dues   Cap  Tokens   Out  Success  Hoarded  No sitter  Left out
>     12     0  none    12.6  22.4    77.0%     2.7%      20.3%
      12     1  none    10.3  23.1    79.2%     4.9%      15.8%

Other caps
   Grant  Dues   Cap  Tokens   Out  Success  Hoarded  No sitter  Left out
>     12     0  none    12.6  22.4    77.0%     2.7%      20.3%
      12     0    20    12.3  20.5    70.5%     1.0%      28.4%
