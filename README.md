# Class Pet Care Calendar

Turns a hamster's care needs and the school calendar into weekly picture charts for the children,
and a letter and packing list for each family that takes it home.

## Running it

    stet build -o pet-calendar
    ./pet-calendar example > class.txt
    ./pet-calendar plan class.txt --out spring

Change class.txt to suit your class, and run the last line again. It prints who has the hamster
when school is closed, and without `--out` that's all it does. Open spring/index.html in a browser
to see and print the pages:

| Page | For | What's on it |
|-|-|-|
| index.html | the teacher | warnings, the hosts, and each child's number of turns |
| charts.html | the wall | a sheet for each school week, with a picture for each job and a name for each turn |
| letter-DATE.html | a host | when to collect and return, the jobs due each day, and the portions to pack |

The folder also has plan.json, which `revise` needs. It holds excuses and contact details, so don't
hand it out.

Each run replaces the whole folder, so no old letter is left in it, and any changes that you made to
a page are lost. A folder that holds other files is refused. `plan` always starts afresh, and may
move any host or turn, so once you've sent letters, use `revise`.

The exit code is 0 if every day has an adult, 1 if the plan was made but some days are UNCOVERED,
2 for a mistake in the command or the class file, and 3 if the output couldn't be written. A plan
that exits with 0 can still have warnings.

A family has a clash if it's `away` on the day before its stay, or on the day after. It can still be
chosen, when nobody else can keep the hamster as long with fewer clashes. You then get a warning for
each trip to collect, hand over or return the hamster that falls on a day when it's away.

## Filling the bags

With `--packs`, `plan` and `revise` end their output with a line for each stay, uncovered or not:

    Pack for Sat 23 Jan 2027 to Sun 24 Jan 2027: hamster mix, 4 × 10 g; paper bedding, 2 × 500 ml.
    Pack for Wed 27 Jan 2027: no supplies.

A line has the rows of the letter's packing list, without the equipment. `revise` gives only the
stays from its date. The option changes no page and no exit code.

A job's supplies are left out if it doesn't come up during the stay. But a pack has to last through
the reserve, so a job that would fall due in those days keeps its spares. The letter describes every
job either way.

With a two-day reserve, a weekly cleaning late in the week keeps its bedding out of weekend packs.
One on Monday or Tuesday falls within the reserve, so its bedding goes home as a spare. To have it
on Thursdays, give the Thursday before the first day as its `last done`, as the example does.

## Changing the plan in mid-term

Change class.txt, and name the saved folder and the first school day that may change:

    ./pet-calendar revise class.txt spring --from 2027-01-19 --out spring

The days before that date stay as they were, and so do their letters and charts. After it, a break
keeps its hosts if it still works, and the turns stay unless the children, their excuses or their
jobs have changed. The output is as for `plan`, and ends with what you have to do:

    Withdraw the letter to Priya Patel for Sat 23 Jan 2027 to Sun 24 Jan 2027.
    Send the letter to Mei Chen for Sat 23 Jan 2027 to Sun 24 Jan 2027.
    Print the letter for the uncovered stay of Sat 30 Jan 2027 to Sun 31 Jan 2027.
    Print the chart for Mon 18 Jan 2027 to Sun 24 Jan 2027.

An uncovered stay's letter is listed among those to send if it's new or reads differently, so that
you can give it to whoever steps in. One that has gone isn't listed.

The same lines are on the teacher's page. They compare the new plan with the plan as it was last
saved, so changes that you made to a page by hand don't count. Act on them before you revise again.
Leave out `--out` to see them without saving anything.

If the class file closes days before the date that were school days in the saved plan, they stay as
they were, and you get a warning for each run of them. If they're still to come, revise from a
school day before them.

    NOT REVISED: Mon 25 Jan 2027. School is now closed then, and no host is arranged.

To record that a host has cancelled, remove the host, or list the dates as `away`. If you delete
their last `free` line instead, they can have any day, and you get a warning:

    Tom Okafor no longer has a free line, so can be given any day. If they've cancelled, remove the host.

It's for each listed host who had such a line when the plan was last saved. A folder from before
that was recorded can still be revised, but gives no such warning.

Both kinds of warning are on the screen and the teacher's page, after the others: closed days first,
by date, and then hosts, in the file's order. Neither changes the exit code.

The other warnings, and exit code 1, are only about days from the date. The exit code is 2, and
nothing is written, if the folder has no readable plan, the first day has changed, or the date isn't
a school day in both plans. A folder from before there was a plan.json can't be revised, so first
run `plan` again with the class file that it was made from. NOTES.md has the rules in full.

## The class file

    pet: Biscuit
    teacher: Ms Rivera
    first day: 2027-01-11
    last day: 2027-03-01
    closed: 2027-01-18, 2027-02-15 to 2027-02-19 # a comment
    reserve: 2 days

    job: Clean the cage
      gap: 7 days
      big cleaning: yes
      picture: cage
      uses: paper bedding, 12 litres

    child: Amara
    child: Ben
      excused from: Clean the cage

    host: Priya Patel
      away: 2027-02-27 to 2027-02-28
    host: Tom Okafor

A comment at the end of a line needs a space on each side of its #, and can then say anything. Any
other # in a value is refused, unless it has a digit straight after it, as in `Room #4`. That's part
of the value, so `child: Ben #2 allergic` is still printed on the wall chart.

To leave out a job, child or host, put a # before its heading and before each of its indented lines.
A comment line with `job:`, `child:` or `host:` anywhere in it, as a word of its own in any
capitals, counts as such a heading, so an indented line after it is refused. If the comment is only
a note, reword it. A heading that's deleted, or has lost its key as in `# Tom Okafor`, isn't
noticed, and its indented lines go to the one above.

Each supply needs its own `uses` line, so a semicolon or a second comma outside the line's comment
is refused. All that follows the comma is one portion, like `1 lb 4 oz`, so the seeds in
`hamster mix, 10 g and seeds 5 g` aren't noticed as a second supply.

Keys in bold are required, and those marked + can be repeated.

| Key | Value |
|-|-|
| **pet**, **teacher** | A name. The teacher is the adult for every school day. |
| **first day**, **last day** | School days. To plan a holiday, end on the day that school starts again. |
| school days | Mon, Tue, Wed, Thu, Fri, unless you list others. |
| closed + | Dates and ranges of dates. |
| **reserve** | How many days longer than its stay each pack has to last. |
| contact +, also pack + | A line for every letter: someone to call, or equipment to take. |
| **job** + | A name, and indented under it: |
| · **gap** | The longest that it may wait, in days or weeks. `1 day` is daily. |
| · last done | A date before the first day. Without it, the job is due on the first day. |
| · big cleaning | `yes` to pull it forward to a school day. |
| · adults only | `yes` to keep it from the children. |
| · uses + | A supply, and the portion that's used each time, as in `hamster mix, 7.5 g`. |
| · how + | An instruction for hosts. |
| · picture | hamster, food, water, vegetables, scoop, cage, bath, wheel, health or home. |
| child + | A name, and indented under it: |
| · excused from + | One job's name, or `all jobs`. |
| host + | An adult's name, and indented under it: |
| · free + | The only dates that they can host. Without it, any date will do. |
| · away + | Dates that they can't host. |
| · contact | Shown to a family that they share a break with. |

## What's proved

These rules are proved for every class, and in a revision for the days from its date. They're about
the plan that the program works out. Reading the class file is only tested. So is copying the plan's
names, dates and amounts onto the pages and into plan.json, and reading them back.

- **Days.** The plan has every day from the first to the last. A day is a school day if it's in the
  school week and isn't listed as closed, and otherwise it's closed. The calendar is only refused if
  it ends before it starts, or if either end has no school.
- **Gaps.** No job waits longer than its gap, from when it was last done to the end of the plan. One
  that isn't a big cleaning waits exactly its gap. A big cleaning only falls on a closed day if
  school has been closed for the job's whole gap.
- **Adults.** The teacher has the school days. Every other day has a host who offered that day, or
  is marked as uncovered. A day is only uncovered if no host is free on some day of the same break,
  and no break is covered in part.
- **Clashes.** No stay goes to a family when another offered all of its days and has fewer clashes,
  unless a revision keeps its break.
- **Turns.** Each job that's due in class and isn't for adults has exactly one turn, and there are
  no others. A turn never goes to an excused child, and is only left to the teacher if no child may
  do it. That the wall chart shows the same child is only tested.
- **Fairness.** In a new plan, children with the same excuses get the same number of turns, give or
  take one. Children with different excuses can be further apart, but nobody gets two turns more
  than a child who could have taken all of theirs.
- **Stays.** Every closed day is in exactly one stay, and the stays are in date order. Each has a
  letter, and no two pages have the same file name.
- **Handovers.** A host collects from school on the day before the stay, and returns there on the
  day after it, unless another host has that day. Two hosts meet on the evening of the first one's
  last day. If the second is away on that day, they meet the next morning, so nobody collects from
  another host while away. Both are given the same day and time, and told whom to meet.
- **Away days.** The teacher's list has as many warnings for a stay as its host has trips on days
  when they're away. That each names the right trip, and is shown, is only tested.
- **Packs.** A pack has a job's supplies if the job is due in the stay, or would be within the
  reserve, and otherwise has none for that job. There's a portion for each time that it's due, and
  enough more to last through the reserve. Where "In all" adds portions up, the sum is exact.
- **If the stay runs over.** A job's date under this heading is one gap after it was last due, as of
  the end of the stay. It's always after the stay.
- **Finishing.** Placing the jobs, turns and hosts always ends, and can't crash unless memory runs
  out. A run that prints its plan ends as "uncovered" if any day is uncovered, and not otherwise.
  Turning that into exit code 1 is only tested.
- **Saving.** A folder is only replaced after it has been checked for the teacher's own files, and
  the command changes files in no other way. That the check finds those files is only tested.

These are proved of `revise` as well. They rest on finding the saved jobs, children and hosts in the
changed class by name, which is only tested.

- **The past.** The days and letters from before the date are saved again unchanged, and each chart
  that ends before it keeps its jobs and names. Only the days from the date are planned.
- **Days closed in the past.** Each day before the date that's a school day in the saved plan and
  closed in the class file has a warning in the teacher's list. That it gives the right dates, that
  it's shown, and that no other day gets one are only tested.
- **The changed class.** Those days follow the class file's calendar, gaps, excuses, reserve and
  hosts' dates. That they follow its `uses` and `adults only` lines is only tested.
- **Gaps across the date.** A job's first deadline is one gap after it was last due in the saved
  days, or else after `last done`. If that has already gone by, the job is due on the date.
- **Kept breaks.** A break keeps its saved hosts if its dates are unchanged, and each host offers
  their days and has no new clash. Telling a new clash from an old one relies on plan.json, so that
  part is only tested.
- **Revised turns.** Either every turn stays with the child who had it, or the turns are shared
  fairly, counting past ones. For that count, nobody starts more than one behind the child with
  most. Which of the two happens is only tested.
- **What changed.** Each letter and chart that has gone, is new or differs is listed, and no other,
  except an uncovered stay's letter that has gone. That something else is then listed is only
  tested. So are telling whether two differ, and the list's words and order.
- **Refusals.** Once both files have been read, a revision is only refused if the first day has
  changed, or the date isn't a school day in both plans. It saves nothing if it's refused, or has no
  `--out`.

## What's only tested

- Reading the class file, and turning the plan into words: names, written dates and amounts, table
  cells and warnings. Tests make up classes that start on any weekday, with other school weeks,
  `free` and `away` dates, jobs for adults and portions of any size. They check the rules above from
  the words on the pages alone, and that the command saves those pages. Others do so for 512 ways
  in which families could split a long weekend.
- The rest of the choice among free hosts: that the one who can keep the hamster longest comes
  first, and that hosts with equally few clashes take turns.
- Which child goes next among those with equally few turns.
- Which school day a big cleaning moves to, and that it isn't done needlessly often.
- The rest of revising: writing and reading plan.json, matching names, when turns stay as saved, the
  ties between hosts, the chart for the week of the date, the count of real turns, the warnings for
  a past host's return and a lost `free` line, and that revising again changes nothing. Tests revise
  made-up classes up to four times running, and check them against a slow model.
- That `--packs` has a line for each stay, with the supplies and portions of its letter, and changes
  no page. Both are written from one list, and tests compare their words for made-up classes, before
  and after revising.
- Which units are added up under "In all".
- That the check on a folder finds the teacher's own files, and that a crash, a full disk or a
  second run leaves the old pages or the new ones. A revision isn't saved if another run has changed
  the saved plan since it was read.

That reading the files, matching a saved plan to the class and writing the pages can't crash isn't
proved. Their lookups and sums are checked at run time, so a slip there would stop the program with
a message.

How a browser lays the pages out isn't tested, so look at the print preview. A week with many jobs
may not fit on one sheet.
