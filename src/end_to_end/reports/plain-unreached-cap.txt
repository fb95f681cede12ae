2 families over 1 year: 2 policies, with 1 trial each (seed 1).

Recommended: a top-up of 1 now, no dues and a cap of 1,000.
A family enjoys 5.0 evenings out a year, which is 19.2% of its wishes.
This gives every kind of family 10% of its wishes or more.
The circle holds 9 tokens today, and would start with 11.
No active kind has stays_years, so the newcomer's grant wasn't put to the test.

How each kind fares, in evenings per family per year
Kind    Families  Wished  Sits   Out  Success  Hoarded  No sitter  Worst trial
Goer           1    52.0   0.0  10.0    19.2%    80.8%       0.0%        19.2%
Sitter         1     0.0  10.0   0.0   100.0%     0.0%       0.0%       100.0%

Year by year, with the tokens per family at each year's end
Year  Tokens  Success
   1     5.5    19.2%
Over all trials: 9 opening + 2 granted - 0 in dues - 0 departed = 11 held.

Other one-offs
   One-off  Grant  Dues   Cap  Tokens  Out  Success  Hoarded  No sitter  Left out
         0      2     0  1000     4.5  4.5    17.3%    82.7%       0.0%
>       +1      2     0  1000     5.5  5.0    19.2%    80.8%       0.0%
