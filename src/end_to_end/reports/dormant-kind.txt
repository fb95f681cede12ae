4 families over 1 year: 1 policy, with 1 trial each (seed 1).

Recommended: a grant of 30 tokens, dues of 1 a year and no cap.
A family enjoys 7.5 evenings out a year, which is 57.6% of its wishes.
This gives every kind of family 50% of its wishes or more.

How each kind fares, in evenings per family per year
Kind     Families  Wished  Sits   Out  Success  Hoarded  No sitter  Worst trial
Goer            1    52.0   0.0  30.0    57.6%    42.3%       0.0%        57.6%
Sitter          1     0.0  30.0   0.0   100.0%     0.0%       0.0%       100.0%
Dormant         2     0.0   0.0   0.0   100.0%     0.0%       0.0%       100.0%

Year by year, with the tokens per family at each year's end
Year  Tokens  Success
   1    29.3    57.6%
Over all trials: 120 granted - 3 in dues - 0 departed = 117 held.
