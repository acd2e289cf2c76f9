# Notes

## Rules that must always hold

The comments on the claims, and README.md's list of what's proved, call the rules by these names.

- **Gaps.** No job ever waits longer than its allowed gap. It waits the whole gap unless it's a big
  cleaning, and a big cleaning is only left to a host when no school day could take it.
- **Adults.** Every day has a named adult, or is flagged as uncovered. No family is given a closed
  day that it didn't offer. If no family is free on one day of a break, all of that break is
  uncovered, so a break is never covered in part.
- **Stays.** Every closed day is in exactly one stay. Each stay has its own letter and pack, with a
  blank for the name if it's uncovered.
- **Clashes.** No stay goes to a family when another could keep the hamster as long, and is `away`
  on fewer of the two days beside it. The one exception is a break that `revise` keeps.
- **Handovers.** Two families who meet are told the same day and time.
- **Away days.** No family is asked to collect, hand over or return the hamster on a day that it's
  `away`, unless the teacher is warned of that very trip.
- **Turns.** Each job that's due in class and isn't for adults has exactly one turn. No child is
  given a job that they've been excused from, and one that no child may do goes to the teacher, with
  a warning.
- **Fairness.** Children who can do the same jobs get the same number of turns, give or take one.
- **Packs.** Each pack holds enough portions for the whole stay, plus the reserve. Its line under
  `--packs` and its letter give the same supplies and portions.
- **Comments.** Commenting out a job, child or host, with any note in front, never gives its lines
  to another.
- **The past.** Revising never changes a day before `--from`, a letter for such days, or a chart
  that ends before it. From that date on, the rules above hold. Gaps are counted across it, and a
  job that's already late is due on it. Fairness is judged on the counts that the turns were shared
  from.
- **Newly closed days.** A revision never passes over a newly closed day in silence.
- **Kept breaks.** A break that still works keeps its hosts. Revising again with the same file, from
  the same date or later, changes no letter or chart.
- **What changed.** Every letter and chart that a revision changed is listed, and no other, except
  an uncovered stay's letter that has gone. "No letter or chart has changed" is only said when it's
  true of every letter and chart.

## Other rules

### The class file

- An unknown key, an excuse for an unknown job, and two jobs, children or hosts with one name are
  refused. So is a job that would be late on the first day.
- Names are compared without regard to extra spaces, invisible characters and most capitals. But
  `Işık` and `IŞIK` are two names, and so are `D'Arcy` and `D’Arcy`.
- Dates that miss the plan altogether only get a warning, which is on the screen and on no page.
- A comment may be empty, but a # straight at the end of a value's line is refused.
- In a comment, `job:`, `child:` or `host:` is a word of its own unless a letter comes straight
  before it. So `co-host:` counts, and `Ghost:` doesn't. There may be spaces before the colon.
- Lines end with LF or CR LF. Any other line break within a line is refused, even in a comment.
- A portion is 0.01 to 1,000,000, with at most two decimal places. Fractions such as 1/2, and commas
  in numbers, are refused. A gap or a reserve is at most 3,652,424 days, the span of all dates.

### Jobs and turns

- A big cleaning that would fall on a closed day moves to the last school day before, and the
  cleaning before it may move earlier to even out the waits.
- A turn goes to the child with the fewest. Ties go to one with no other job that day, then one who
  has done that job least, then one who has waited longest, and then by the order of the list. A
  child with few jobs to choose from gets no first call on them, so in a short plan, one who may
  only do a rare job can get no turn at all.
- Hosts do only the jobs of their own closed days. The class does those of the school day on which
  the hamster leaves, and of the one on which it comes back.

### Hosts

- A break goes to the host who can keep the hamster longest, and if they can't take all of it, the
  rest is given out in the same way. Ties go to the one with fewer clashes, then the one who has
  hosted the fewest days, then the one who offered the fewest, and then by the order of the list.
- A day beside a stay is only a clash if it's listed as `away`, and not if it's just left out of
  `free`. The warnings of trips on such days are in date order.

### Packs and pages

- A job comes up for a stay if it's due in it, or if its date under "If the stay runs over" is
  within the reserve. Its spares are then the reserve divided by its gap, rounded up. Each job's
  supplies are counted by themselves, so one that two jobs use can be in a pack twice, or be left
  out for just one of them.
- "In all" adds the portions up only if they have no unit, or a common measure such as g, ml, cups
  or heaped tsp. For any other, such as `1 lb 4 oz` or `1 inch cube`, it repeats the count and
  portion.
- A chart runs from Monday to Sunday. A week with no school has none, and a job that isn't due in a
  week has no row. Charts show no excuses or contact details.
- `--out` makes its folder, but not the folders above it, and doesn't follow a link. It discards
  .DS_Store and Thumbs.db along with the old pages.

### Revising

- Jobs, children and hosts are matched by name, and a day in the past keeps the names as they were
  spelled then. Putting the lists in another order moves no host or turn. But the jobs' rows follow
  their order, so the later letters and charts then read differently, and are listed.
- `revise` refuses the `last done` lines that `plan` does. So a new job can't be last done in
  mid-term, and if a shorter gap makes `last done` late by the first day, that line has to go.
- A job goes on from when it was last due before `--from`, or else from `last done`. One that has
  neither is due on that date.
- A break still works if it was covered, its dates are unchanged, and each host is still listed,
  offers those days and has no new clash. A clash is new unless the host was `away` on that same day
  when the stay was last planned or kept.
- In any other break, a tie after clashes goes to the family that had more of that stay's days in
  the saved plan. Days hosted include the past and every kept break, even a later one. Days offered
  are counted over the whole plan.
- Turns stay as saved if the children, their excuses and each day's jobs for them are unchanged on
  every day from `--from`. So they're shared again if the last day moves past a child's job, or if
  `--from` is before an earlier revision that changed the children. A job that no child may do isn't
  one of theirs.
- When turns are shared again, past turns count, but a child who is more than one behind the listed
  child with most starts just one behind. The teacher's page counts real turns, even of a child who
  has left, or at a job that has gone or that the child is now excused from.
- A past host's trip to return the hamster on the day of `--from` gets a warning if they're still
  listed, and are away on that day.
- A past day is NOT REVISED whether it's now listed as closed or has left the school week. Each run
  of such days has one warning, so a weekend parts them into two. Since the past stays as it is,
  each later revision gives them again.
- The warning of a lost `free` line is for each listed host who had one at the last save, even if
  they have no stay, or the line's dates have gone by. It has the name as it's spelled now.
- Those two kinds of warning come after the others: closed days first, by date, and then hosts, in
  the file's order.
- A job that has gone keeps its row on the chart of the week of `--from`, if it was due that week.
- A host's letter is withdrawn if no stay has its host and dates. A letter is sent, and a chart
  printed, if it's new or reads differently, even by a picture, or because an earlier version of the
  program wrote it. A chart is taken down if its week now has none.
- If another run changes the saved plan during a revision, the revision isn't saved, and exits
  with 3.
