# Notes

## Open questions

- **What is a success?** SPEC.md doesn't say. Here it's an evening enjoyed, out of all the evenings
  that a family wished to go out. Staying home to save tokens counts as a failure. If only requests
  counted, a circle in which everyone hoards would look perfect.
- **Must each single trial meet the minimum?** "In the trials" is read as all the trials and years
  taken together, for each kind of family. Otherwise one unlucky trial would reject a policy, and
  asking for more trials would make every policy look worse.
- **Where do dues go?** SPEC.md lists them as changing the supply, so they leave circulation, and
  aren't paid out again to officers.

## Rules that must always hold

1. Tokens only appear by grants, and only vanish by dues and departures. The books balance exactly.
2. No family sits and goes out on the same evening.
3. Every evening out has one willing sitter, and no request is refused while a willing sitter is idle.
4. No family spends a token that it doesn't have, or earns one that takes it over the cap.
5. A recommended policy meets the minimum success rate for every kind of family, and no other policy
   that does gives more evenings out.
6. The comparison is fair: every policy faces the same luck, and the same seed gives the same report.
