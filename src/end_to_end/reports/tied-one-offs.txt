4 families over 1 year: 8 policies, with 1 trial each (seed 1).

Recommended: a top-up of 2 now, no dues and no cap.
A family enjoys 13.0 evenings out a year, which is 100.0% of its wishes.
This gives every kind of family 70% of its wishes or more.
The circle holds 65,595 tokens today, and would start with 65,602.
No active kind has stays_years, so the newcomer's grant wasn't put to the test.

How each kind fares, in evenings per family per year
Kind    Families  Wished  Sits   Out  Success  Hoarded  No sitter  Worst trial
Goer           1    52.0   0.0  52.0   100.0%     0.0%       0.0%       100.0%
Sitter         1     0.0  52.0   0.0   100.0%     0.0%       0.0%       100.0%
Away           2     0.0   0.0   0.0   100.0%     0.0%       0.0%       100.0%

Year by year, with the tokens per family at each year's end
Year   Tokens  Success
   1  16400.5   100.0%
Over all trials: 65,595 opening + 7 granted - 0 in dues - 0 departed = 65,602 held.

Other one-offs
   One-off  Grant  Dues   Cap   Tokens   Out  Success  Hoarded  No sitter  Left out
        -4      1     0  none  16396.5  13.0   100.0%     0.0%       0.0%
        -2      1     0  none  16397.5  13.0   100.0%     0.0%       0.0%
>       +2      1     0  none  16400.5  13.0   100.0%     0.0%       0.0%
        +3      1     0  none  16401.3  13.0   100.0%     0.0%       0.0%

Other grants
   One-off  Grant  Dues   Cap   Tokens   Out  Success  Hoarded  No sitter  Left out
>       +2      1     0  none  16400.5  13.0   100.0%     0.0%       0.0%
        +2      2     0  none  16400.5  13.0   100.0%     0.0%       0.0%
