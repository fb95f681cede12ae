2 families over 1 year: 3 policies, with 1 trial each (seed 1).

No recommendation: none of these policies gives every kind of family 70% of its wishes.
The closest is no top-up or levy, dues of 26 a year and a cap of 25.
A family enjoys 10.0 evenings out a year, which is 38.4% of its wishes.
The circle holds 90 tokens today, and would start with 90.
No active kind has stays_years, so the newcomer's grant wasn't put to the test.

How each kind fares, in evenings per family per year
Kind    Families  Wished  Sits   Out  Success  Hoarded  No sitter  Worst trial
Goer           1    52.0   0.0  20.0    38.4%     0.0%      61.5%        38.4%  left out
Sitter         1     0.0  20.0   0.0   100.0%     0.0%       0.0%       100.0%

Year by year, with the tokens per family at each year's end
Year  Tokens  Success
   1    19.0    38.4%
Over all trials: 90 opening + 0 granted - 52 in dues - 0 departed = 38 held.

Other one-offs
   One-off  Grant  Dues  Cap  Tokens   Out  Success  Hoarded  No sitter  Left out
       -35      1    26   25     0.0   8.5    32.6%    67.3%       0.0%  Goer
>        0      1    26   25    19.0  10.0    38.4%     0.0%      61.5%  Goer
        +5      1    26   25    19.0  10.0    38.4%     0.0%      61.5%  Goer
