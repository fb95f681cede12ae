42 families over 2 years: 2 policies, with 3 trials each (seed 7).

No recommendation: none of these policies gives every kind of family 70% of its wishes.
The closest is a grant of 10 tokens, no dues and no cap.
A family enjoys 23.7 evenings out a year, which is 81.6% of its wishes.

How each kind fares, in evenings per family per year
Kind            Families  Wished  Sits   Out  Success  Hoarded  No sitter  Worst trial
Regulars              16    31.1  26.8  27.1    87.2%     2.1%      10.6%        85.1%
Weekenders            10    38.6  26.9  30.9    80.0%    11.9%       8.1%        79.4%
Homebodies             8    10.2  18.2   8.8    86.0%     0.0%      13.9%        82.1%
Shift workers          4    31.5  19.1  23.1    73.2%     6.1%      20.6%        71.1%
Single parents         4    31.8  18.6  22.3    69.9%    23.5%       6.6%        68.6%  left out

Year by year, with the tokens per family at each year's end
Year  Tokens  Success
   1    10.2    82.9%
   2    10.8    80.2%
Over all trials: 1,820 granted - 0 in dues - 465 departed = 1,355 held.

Other grants
   Grant  Dues   Cap  Tokens   Out  Success  Hoarded  No sitter  Left out
       9     0  none     9.7  23.4    80.6%    12.3%       7.0%  Single parents
>     10     0  none    10.8  23.7    81.6%     7.7%      10.7%  Single parents
