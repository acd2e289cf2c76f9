# Reviews

## 8 January 2027, of commit 4ad5eda

One bug, in reading the class file. None was found in the dates, turns, hosts, packs or saving.

### What was tried

- The 23 given cases, which all pass.
- 2,000 random classes, each revised five times with changed jobs, children, hosts and dates. A
  separate script checked gaps, excuses, offers, away warnings, the charts' cells, the letters'
  ticks and packs, `--packs`, the past, the list of changes, and that revising again changes
  nothing.
- Names with markup, quotes, emoji and invisible characters, odd portions and comments, other
  encodings, and a class file given twice over or through a pipe.
- Links, a plan.json that's cut short, one plan's folder inside another, a killed save, output to a
  full disk, and 60 races between two revisions. None of these lost or mixed any pages.
- The largest gap, reserve and portion, and a plan of 180 years, which is revised in under 4 s.

There was no browser, so the pages were read but not seen.

### Bug: a host who is commented out with a note gives their dates to the host above

    pet: Biscuit
    teacher: Ms Rivera
    first day: 2027-01-11
    last day: 2027-01-25
    reserve: 2 days
    job: Feed
      gap: 1 day
    child: Amara
    host: Priya Patel
      free: 2027-01-16 to 2027-01-17
    # MOVED host: Tom Okafor
      free: 2027-01-23 to 2027-01-24

**The right answer** is to refuse line 12 with exit code 2, as it does without the word MOVED.
NOTES.md says that a host who is commented out without their indented lines is refused, and rule 3
says that no family is given a day that it didn't offer. Nobody who is left has offered 23 January.

**What it did.** `plan` gave 23 and 24 January to Priya, wrote her a letter, and exited with 0 and
no warning. On a plan in which Tom had that weekend, `revise --from 2027-01-19` said to withdraw his
letter and send one to Priya. `# moved away - host: Tom Okafor` and `#- host: Tom Okafor` aren't
refused either.

### For the owner to decide

These follow the written rules, or nearly, but could hurt. Each was seen with the example class,
unless it says otherwise.

1. **Unused bedding still goes home on most weekends if the cage is cleaned on Mondays.** Delete
   the `last done` line and the closed 18 January. The first four weekend packs then each have
   12 litres of bedding and the bath sand, since Monday is within the reserve. That's the last
   ticket's complaint, so the open question in NOTES.md matters more than its example suggests.
2. **An uncovered stay's letter can change without being listed.** Delete Tom and Mei, plan, change
   the food to 15 g, and revise from 22 February. The letter for 27 February goes from 4 × 10 g to
   4 × 15 g, and the output says "No letter or chart has changed." Whoever stepped in has the old
   one.
3. **A holiday in the wrong year leaves no mark on the pages.** With half term typed as 2026, Ms
   Rivera has 15 to 19 February, and the exit code is 0. The only warning is on the screen.
4. **A change before `--from` is passed over in silence.** Close 25 January, and revise from the
   26th. The 25th is still a school day, and "No letter or chart has changed." If that day is yet to
   come, nobody has the hamster.
5. **Saved work is replaced without a word.** A note that's typed into a past letter is gone after
   `revise --out`, which says that no letter has changed. `plan --out` on a revised folder rewrites
   its past, and keeps no copy.
6. **A # can cut an instruction short, or show a note.** `how: Use the # 2 bottle, never the blue
   one.` reaches hosts as "Use the". `child: Ben #2 allergic` is printed on the wall chart.
7. **Putting the jobs in another order lists every letter and chart from the date.** Swap the first
   two, and revise from 19 January: six letters are to be sent, and six charts printed. Their rows
   have moved, but NOTES.md says that the order "doesn't count as a change".

Two more were seen, which the owner has already settled. One day without an offer leaves all nine
days of half term uncovered, and a child who may only do a weekly job can get no turn in a one-week
plan.

## 8 January 2027, second review, of commit d8153b4

One new bug, in reading a `uses` line. The code hasn't changed since the review above, so its bug is
still there too.

### What was tried

- The real program from before the last ticket, against this one, on 600 random classes with six
  kinds of school week. No job, turn or host moved. Revising its folders kept the past letters word
  for word, and sent only as many of the later ones as now read differently. A folder from before
  plan.json is replaced, and isn't revised.
- Revising those classes with an unchanged file, from a later date and then from the first day,
  which changed nothing. Every page's tags are balanced.
- 3,000 copies of plan.json with one byte changed, and none caused a panic. Damage that leaves it
  readable, as within a letter's words, isn't noticed.
- Odd `--out` paths, such as `missing/..`, a broken link and the current folder. None lost a file,
  and a private folder stays private. Also a closed output, other time zones, and the years 0000 and
  9999.
- A last day mistyped as 3027. The revision takes 8 s and writes 1.7 GB, and the next one undoes it.
- A teacher's changes in mid-term: a moved holiday, a longer term, a new school week, a renamed job
  or host, and a host who drops out during a break. Also ordinary ways of wording a portion.

There was no browser this time either, so the pages still haven't been seen.

### Bug: a second supply on a `uses` line is packed as one portion, however long the stay

    pet: Biscuit
    teacher: Ms Rivera
    first day: 2027-01-15
    last day: 2027-01-18
    reserve: 2 days
    child: Amara
    host: Priya Patel
    job: Feed
      gap: 1 day
      uses: hamster mix, 10 g; sunflower seeds, 5 g

**The right answer** is to refuse line 10 with exit code 2, since README.md gives a `uses` line one
supply. Or else it's to pack 4 × 5 g of seeds, for two days and the reserve, as rule 5 says. The slip
is an easy one: `closed`, `free` and `away` all take lists, and `--packs` writes its own list this
way.

**What it did.** `plan --packs` exited with 0 and no warning, and printed:

    Pack for Sat 16 Jan 2027 to Sun 17 Jan 2027: hamster mix, 4 × 10 g; sunflower seeds, 5 g.

That reads as two rows, so whoever fills the bag packs 5 g of seeds where 20 g are needed. The letter
has no row for the seeds. It gives "4 × 10 g; sunflower seeds, 5 g" as the portions of hamster mix,
and tells the host to "Use 10 g; sunflower seeds, 5 g of hamster mix."

A comma or "and" in place of the semicolon does the same. In the example class, with the cleaning's
two lines joined as `uses: paper bedding, 12 litres, bath sand, 150 g`, Tom's pack for 18 February
has "2 × 12 litres, bath sand, 150 g", where he needs 2 × 150 g.

### For the owner to decide

These follow the written rules, or nearly, but could hurt. Each was seen with the example class.

1. **Deleting a host's last `free` line makes them free on every day.** That's a natural way to
   record that they've cancelled. Delete Tom's, or comment it out, and revise from 19 January. He
   keeps both stays, and "No letter or chart has changed." Delete it and move the last day to
   26 March, and he's given 13 and 14 March too.
2. **A break can't be revised once it has begun.** Say that Tom drops out on 16 February, while
   Priya has the hamster, and a new host is free on any day. `--from 2027-02-16` is refused, as it
   isn't a school day. From the 12th, the new host gets all nine days, even those that have gone, and
   Priya's letter is withdrawn. So nobody is told to collect the hamster from her.
3. **Running a revision twice wipes its list of things to do.** Take away Tom's 23 and 24 January,
   revise with `--out`, and then repeat the command to add `--packs`. The teacher's page now says "No
   letter or chart has changed", and nothing says to withdraw his letter. README.md does warn of it.
4. **The school week can't lose the weekday on which the term began.** Take Mon out of `school
   days`, end on a Tuesday, and revise from 2 February. It's refused with "the first day has to be a
   school day", and the first day may not change. Each later Monday has to be listed as closed.
5. **A reworded job is a new job, and is due at once.** Change "Clean the cage" to "Clean out the
   cage", and revise from 22 January. The cage is cleaned on the 21st and again on the 22nd, with no
   warning.
6. **A host's `contact` that isn't indented goes to every family.** With Mei's at the margin as her
   only other line, the other hosts' letters say "If you need help: 555-0133".
7. **A note can be taken for a commented-out job.** `# Job: nothing with bedding`, between `child:
   Ben` and his excuses, is refused with "Put a # before this line too". Doing so removes the excuse.
   A cure for the first review's bug could refuse more such notes.
8. **Some names that a reader would call the same count as two.** `D'Arcy` and `D’Arcy` can both be
   listed, and so can the Turkish `Işık` and `IŞIK`, though NOTES.md says that capitals don't count.
   With the first of each excused from all jobs, the second still gets turns.
