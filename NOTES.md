# Notes

## Open questions

- **Should a break be covered in part?** If no family is free on one of its days, the whole break
  is flagged as uncovered. Otherwise a family would be left holding the hamster, with the school
  shut and nobody to hand it to.
- **What is the reserve counted in?** It's taken to be days: a pack has to last if the hamster comes
  back that many days late.
- **Which days does a host look after?** Only the closed ones. The class does the jobs on the day
  that the hamster leaves, and on the day that it comes back.

## Rules that must always hold

1. No job ever waits longer than its allowed gap.
2. Every day has a named adult, or is flagged as uncovered.
3. No family is given the hamster on a day when it isn't free.
4. No child is given a job that they've been excused from.
5. Each pack holds enough portions for the whole stay, plus the reserve.
6. A big cleaning is only left to a host when no school day could take it.
7. Children who can do the same jobs get the same number of turns, give or take one.
