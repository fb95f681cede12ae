8 families over 1 year: 2 policies, with 4 trials each (seed 1).

Recommended: no top-up or levy, a newcomer's grant of 8 tokens, no dues and no cap.
A family enjoys 10.4 evenings out a year, which is 50.4% of its wishes.
This gives every kind of family 20% of its wishes or more.
The circle holds 0 tokens today, and would start with 0.
The supply hasn't settled: tokens per family go from 0.0 to 5.4 in the last year. Try more --years.

How each kind fares, in evenings per family per year
Kind  Families  Wished  Sits   Out  Success  Hoarded  No sitter  Worst trial
All          8    20.6  10.4  10.4    50.4%    43.9%       5.6%        43.1%

Year by year, with the tokens per family at each year's end
Year  Tokens  Success
   1     5.4    50.4%
Over all trials: 0 opening + 264 granted - 0 in dues - 90 departed = 174 held.

Other grants
   One-off  Grant  Dues   Cap  Tokens   Out  Success  Hoarded  No sitter  Left out
         0      0     0  none     0.0   0.0     0.0%   100.0%       0.0%  every kind
>        0      8     0  none     5.4  10.4    50.4%    43.9%       5.6%
