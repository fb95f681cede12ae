2 families over 1 year: 1 policy, with 1 trial each (seed 1).

Recommended: no top-up or levy, dues of 2 a year and no cap.
A family enjoys 26.0 evenings out a year, which is 100.0% of its wishes.
This gives every kind of family 100% of its wishes or more.
The circle holds 80 tokens today, and would start with 80.
No active kind has stays_years, so the newcomer's grant wasn't put to the test.

How each kind fares, in evenings per family per year
Kind    Families  Wished  Sits   Out  Success  Hoarded  No sitter  Worst trial
Goer           1    52.0   0.0  52.0   100.0%     0.0%       0.0%       100.0%
Sitter         1     0.0  52.0   0.0   100.0%     0.0%       0.0%       100.0%

Year by year, with the tokens per family at each year's end
Year  Tokens  Success
   1    38.0   100.0%
Over all trials: 80 opening + 0 granted - 4 in dues - 0 departed = 76 held.
