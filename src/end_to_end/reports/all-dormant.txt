2 families over 1 year: 168 policies, with 1 trial each (seed 1).

Recommended: no top-up or levy, a newcomer's grant of 1 token, no dues and no cap.
A family enjoys 0.0 evenings out a year, which is 100.0% of its wishes.
This gives every kind of family 70% of its wishes or more.
The circle holds 7 tokens today, and would start with 7.
The supply hasn't settled: tokens per family go from 3.5 to 4.0 in the last year. Try more --years.

How each kind fares, in evenings per family per year
Kind  Families  Wished  Sits  Out  Success  Hoarded  No sitter  Worst trial
Away         2     0.0   0.0  0.0   100.0%     0.0%       0.0%       100.0%

Year by year, with the tokens per family at each year's end
Year  Tokens  Success
   1     4.0   100.0%
Over all trials: 7 opening + 3 granted - 0 in dues - 2 departed = 8 held.

Other one-offs
   One-off  Grant  Dues   Cap  Tokens  Out  Success  Hoarded  No sitter  Left out
        -5      1     0  none     1.5  0.0   100.0%     0.0%       0.0%
        -3      1     0  none     2.5  0.0   100.0%     0.0%       0.0%
        -1      1     0  none     3.5  0.0   100.0%     0.0%       0.0%
>        0      1     0  none     4.0  0.0   100.0%     0.0%       0.0%
        +1      1     0  none     4.5  0.0   100.0%     0.0%       0.0%
        +2      1     0  none     5.0  0.0   100.0%     0.0%       0.0%

Other grants
   One-off  Grant  Dues   Cap  Tokens  Out  Success  Hoarded  No sitter  Left out
>        0      1     0  none     4.0  0.0   100.0%     0.0%       0.0%
         0      2     0  none     4.5  0.0   100.0%     0.0%       0.0%
         0      3     0  none     5.0  0.0   100.0%     0.0%       0.0%
         0      4     0  none     5.5  0.0   100.0%     0.0%       0.0%

Other dues
   One-off  Grant  Dues   Cap  Tokens  Out  Success  Hoarded  No sitter  Left out
>        0      1     0  none     4.0  0.0   100.0%     0.0%       0.0%
         0      1     1  none     3.0  0.0   100.0%     0.0%       0.0%
         0      1     2  none     2.5  0.0   100.0%     0.0%       0.0%
         0      1     4  none     1.5  0.0   100.0%     0.0%       0.0%

Other caps
   One-off  Grant  Dues   Cap  Tokens  Out  Success  Hoarded  No sitter  Left out
>        0      1     0  none     4.0  0.0   100.0%     0.0%       0.0%
         0      1     0     3     4.0  0.0   100.0%     0.0%       0.0%
