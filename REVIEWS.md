# Reviews

## 8 January 2027, of commit 4ad5eda

One bug, in reading the class file. None was found in the dates, turns, hosts, packs or saving.

### What was tried

- The 23 given cases, which all pass.
- 2,000 random classes, each revised five times with changed jobs, children, hosts and dates. A
  separate script checked gaps, excuses, offers, away warnings, the charts' cells, the letters'
  ticks and packs, `--packs`, the past, the list of changes, and that revising again changes
  nothing.
- Names with markup, quotes, emoji and invisible characters, odd portions and comments, other
  encodings, and a class file given twice over or through a pipe.
- Links, a plan.json that's cut short, one plan's folder inside another, a killed save, output to a
  full disk, and 60 races between two revisions. None of these lost or mixed any pages.
- The largest gap, reserve and portion, and a plan of 180 years, which is revised in under 4 s.

There was no browser, so the pages were read but not seen.

### Bug: a host who is commented out with a note gives their dates to the host above

    pet: Biscuit
    teacher: Ms Rivera
    first day: 2027-01-11
    last day: 2027-01-25
    reserve: 2 days
    job: Feed
      gap: 1 day
    child: Amara
    host: Priya Patel
      free: 2027-01-16 to 2027-01-17
    # MOVED host: Tom Okafor
      free: 2027-01-23 to 2027-01-24

**The right answer** is to refuse line 12 with exit code 2, as it does without the word MOVED.
NOTES.md says that a host who is commented out without their indented lines is refused, and rule 3
says that no family is given a day that it didn't offer. Nobody who is left has offered 23 January.

**What it did.** `plan` gave 23 and 24 January to Priya, wrote her a letter, and exited with 0 and
no warning. On a plan in which Tom had that weekend, `revise --from 2027-01-19` said to withdraw his
letter and send one to Priya. `# moved away - host: Tom Okafor` and `#- host: Tom Okafor` aren't
refused either.

### For the owner to decide

These follow the written rules, or nearly, but could hurt. Each was seen with the example class,
unless it says otherwise.

1. **Unused bedding still goes home on most weekends if the cage is cleaned on Mondays.** Delete
   the `last done` line and the closed 18 January. The first four weekend packs then each have
   12 litres of bedding and the bath sand, since Monday is within the reserve. That's the last
   ticket's complaint, so the open question in NOTES.md matters more than its example suggests.
2. **An uncovered stay's letter can change without being listed.** Delete Tom and Mei, plan, change
   the food to 15 g, and revise from 22 February. The letter for 27 February goes from 4 × 10 g to
   4 × 15 g, and the output says "No letter or chart has changed." Whoever stepped in has the old
   one.
3. **A holiday in the wrong year leaves no mark on the pages.** With half term typed as 2026, Ms
   Rivera has 15 to 19 February, and the exit code is 0. The only warning is on the screen.
4. **A change before `--from` is passed over in silence.** Close 25 January, and revise from the
   26th. The 25th is still a school day, and "No letter or chart has changed." If that day is yet to
   come, nobody has the hamster.
5. **Saved work is replaced without a word.** A note that's typed into a past letter is gone after
   `revise --out`, which says that no letter has changed. `plan --out` on a revised folder rewrites
   its past, and keeps no copy.
6. **A # can cut an instruction short, or show a note.** `how: Use the # 2 bottle, never the blue
   one.` reaches hosts as "Use the". `child: Ben #2 allergic` is printed on the wall chart.
7. **Putting the jobs in another order lists every letter and chart from the date.** Swap the first
   two, and revise from 19 January: six letters are to be sent, and six charts printed. Their rows
   have moved, but NOTES.md says that the order "doesn't count as a change".

Two more were seen, which the owner has already settled. One day without an offer leaves all nine
days of half term uncovered, and a child who may only do a weekly job can get no turn in a one-week
plan.
