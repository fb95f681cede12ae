8 families over 1 year: 1 policy, with 2 trials each (seed 1).

Recommended: no top-up or levy, no dues and no cap.
A family enjoys 6.5 evenings out a year, which is 100.0% of its wishes.
This gives every kind of family 70% of its wishes or more.
The circle holds 82 tokens today, and would start with 82.
The supply hasn't settled: tokens per family go from 10.3 to 8.3 in the last year. Try more --years.
No active kind has stays_years, so the newcomer's grant wasn't put to the test.

How each kind fares, in evenings per family per year
Kind    Families  Wished  Sits   Out  Success  Hoarded  No sitter  Worst trial
Goer           1    52.0   0.0  52.0   100.0%     0.0%       0.0%       100.0%
Sitter         1     0.0  52.0   0.0   100.0%     0.0%       0.0%       100.0%
Away           6     0.0   0.0   0.0   100.0%     0.0%       0.0%       100.0%

Year by year, with the tokens per family at each year's end
Year  Tokens  Success
   1     8.3   100.0%
Over all trials: 164 opening + 9 granted - 0 in dues - 41 departed = 132 held.
