# Notes

## Open questions

- **Should "No letter or chart has changed" count changes made to a page by hand?** It doesn't,
  since `revise` compares the new pages with those that were last saved, in plan.json. So `--out`
  can replace a letter that the teacher has typed a note into, and still say those words.

## Rules that must always hold

1. No job ever waits longer than its allowed gap.
2. Every day has a named adult, or is flagged as uncovered.
3. No family is given a closed day that it didn't offer. None is asked to collect, hand over or
   return the hamster on a day that it's `away`, unless the teacher is warned of that very trip.
4. No child is given a job that they've been excused from.
5. Each pack holds enough portions for the whole stay, plus the reserve.
6. A big cleaning is only left to a host when no school day could take it.
7. Children who can do the same jobs get the same number of turns, give or take one.
8. Two families who meet are told the same day and time.
9. No stay goes to a family when another could keep the hamster as long, and is `away` on fewer of
   the two days beside it. The one exception is a break that `revise` keeps.
10. Revising never changes a day before `--from`, a letter for such days, or a chart that ends
    before it. From that date on, rules 1 to 9 hold. Gaps are counted across it, and a job that's
    already late is due on it. Rule 7 is judged on the counts that the turns were shared from.
11. A break that still works keeps its hosts. Revising again with the same file, from the same date
    or later, changes no letter or chart.
12. Every letter and chart that a revision changed is listed, and no other, except an uncovered
    stay's letter that has gone. "No letter or chart has changed" is only said when it's true of
    every letter and chart.
13. A stay's line under `--packs` and its letter give the same supplies and portions.
14. Commenting out a job, child or host, with any note in front, never gives its lines to another.
15. A revision never passes over a newly closed day in silence.

## Other rules

- A job waits its whole gap, unless it's a big cleaning that would fall on a closed day. That moves
  to the last school day before, and the cleaning before it may move earlier to even out the waits.
- A job that would be late on the first day is refused, and so is a plan that starts or ends on a
  closed day.
- A turn goes to the child with the fewest. Ties go to one with no other job that day, then one who
  has done that job least, then one who has waited longest, and then by the order of the list.
- A child with few jobs to choose from gets no first call on them. So in a short plan, a child who
  may only do a rare job can get no turn at all.
- A job that no child may do goes to the teacher, with a warning.
- A break, or each part of a shared one, goes to the host who can keep the hamster longest. Ties go
  to the one who is `away` on fewer of the day before that stay and the day after it, then the one
  who has hosted the fewest days, then the one who offered the fewest, and then by the order of the
  list.
- A break is never covered in part. If no family is free on one of its days, all of it is flagged as
  uncovered.
- Hosts do only the closed days' jobs. The class does those of the school day on which the hamster
  leaves, and of the one on which it comes back.
- If no host can take a whole break, several share it. Each does the jobs of their own days, and has
  a pack of their own, with its own reserve.
- Two families meet on the evening of the first one's last day, or the next morning if the second is
  `away` on that day.
- A day beside a stay is only a clash if it's listed as `away`, and not if it's just left out of
  `free`. The warnings of trips on such days are in date order, on the screen and on the teacher's
  page, and don't change the exit code.
- The reserve is counted in days: a pack has to last if the hamster comes back that many days late.
- A job comes up for a stay if it's due in it, or if its date under "If the stay runs over" is
  within the reserve. Its spares are then the reserve divided by its gap, rounded up. Any other
  job's supplies are left out of the pack, even if a job that comes up uses them too. The letter
  still lists the equipment, and describes every job.
- `--packs` ends the output with a line for each stay, covered or not, in date order. It has the
  rows of the letter's packing list without the equipment, so a supply that two jobs use can be
  there twice. `revise` gives only the stays from `--from`.
- An uncovered break still gets a letter and a pack, with a blank for the name.
- A chart runs from Monday to Sunday. A week with no school has none, and a job that isn't due in a
  week has no row. Charts show no excuses or contact details.
- An unknown key, an excuse for an unknown job, and two jobs, children or hosts with one name are
  refused. Capitals, extra spaces and invisible characters don't count.
- Dates that miss the plan altogether only get a warning, which is on the screen and on no page.
- A comment starts with a # at the start of a line, or with a space on each side, and may be empty.
  Any other # in a value needs one of 0 to 9 straight after it, so one that ends a line is refused.
- In a comment, `job:`, `child:` or `host:` is a word of its own unless a letter comes straight
  before it. So `co-host:` counts, and `Ghost:` doesn't. There may be spaces before the colon.
- Lines end with LF or CR LF. Any other line break within a line is refused, even in a comment.
- A portion is 0.01 to 1,000,000, with at most two decimal places. Fractions such as 1/2, and commas
  in numbers, are refused. A gap or a reserve is at most 3,652,424 days, the span of all dates.
- "In all" adds the portions up only if they have no unit, or a common measure such as g, ml, cups
  or heaped tsp. For any other, such as `1 lb 4 oz` or `1 inch cube`, it repeats the count and
  portion.
- `--out` makes its folder, but not the folders above it, and doesn't follow a link. It discards
  .DS_Store and Thumbs.db along with the old pages.

## Other rules for revising

- Jobs, children and hosts are matched by name, compared as in a class file. Their order doesn't
  count as a change. A day in the past keeps the names as they were spelled then.
- `revise` refuses the `last done` lines that `plan` does. So a new job can't be last done in
  mid-term, and if a shorter gap makes `last done` late by the first day, that line has to go.
- A job goes on from when it was last due before `--from`, or else from `last done`. One that has
  neither is due on that date.
- A break still works if it was covered, its dates are unchanged, and each host is still listed,
  offers those days and has no new clash. A clash is new unless the host was `away` on that same day
  when the stay was last planned or kept.
- In any other break, a tie after clashes goes to the family that had more of that stay's days in
  the saved plan. Days hosted include the past and every kept break, even a later one. Days offered
  are still counted over the whole plan.
- Turns stay as saved if the children, their excuses and each day's jobs for them are unchanged on
  every day from `--from`. So they're shared again if the last day moves past a child's job, or if
  `--from` is before an earlier revision that changed the children. A job that no child may do isn't
  one of theirs.
- When turns are shared again, past turns count, but a child who is more than one behind the listed
  child with most starts just one behind.
- The teacher's page counts real turns, even of a child who has left, or at a job that has gone or
  that the child is now excused from.
- A past host's trip to return the hamster on the day of `--from` gets a warning if they're still
  listed, and are away on that day.
- A past day is NOT REVISED whether it's now listed as closed or has left the school week. A weekend
  between two such days parts them into two warnings. Since the past stays as it is, each later
  revision gives them again.
- The warning of a lost `free` line is given even if the host has no stay, or the line's dates have
  gone by. It has the name as it's spelled now, and isn't repeated once the revision is saved.
- A job that has gone keeps its row on the chart of the week of `--from`, if it was due that week.
- A host's letter is withdrawn if no stay has its host and dates. A letter is sent, and a chart
  printed, if it's new or reads differently, even by a picture. A chart is taken down if its week
  now has none.
- A letter that an earlier version saved with unused supplies stays word for word if it's past.
  Otherwise it now reads differently, so it's listed to send.
- `revise` reads only plan.json in the saved folder, so it doesn't see changes made to a page by
  hand. A folder from before there was a plan.json can be replaced, but not revised.
- If another run changes the saved plan during a revision, the revision isn't saved, and exits
  with 3.
