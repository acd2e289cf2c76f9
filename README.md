# Class Pet Care Calendar

This program plans the care of a class hamster for a term. You list the hamster's jobs, the days
when school is closed, the children, and the families who can host. It makes a weekly picture chart
of the children's turns, and a letter with a packing list for each family that takes the hamster
home. If things change in mid-term, it revises the plan and tells you which pages to hand out again.

## Planning a term

Build the program with `stet build -o pet-calendar`. Then have it write an example class file, and
plan the term from that. Type the lines that start with `$`, without the `$`.

```console
$ ./pet-calendar example > class.txt
$ ./pet-calendar plan class.txt --out spring
Care plan for Biscuit, Mon 11 Jan 2027 to Mon 1 Mar 2027

Out of class                        Days  Host
Sat 16 Jan 2027 to Mon 18 Jan 2027     3  Mei Chen
Sat 23 Jan 2027 to Sun 24 Jan 2027     2  Tom Okafor
Sat 30 Jan 2027 to Sun 31 Jan 2027     2  Priya Patel
Sat 6 Feb 2027 to Sun 7 Feb 2027       2  Priya Patel
Sat 13 Feb 2027 to Wed 17 Feb 2027     5  Priya Patel
Thu 18 Feb 2027 to Sun 21 Feb 2027     4  Tom Okafor
Sat 27 Feb 2027 to Sun 28 Feb 2027     2  Mei Chen

Ms Rivera has the school days. Nothing is arranged after Mon 1 Mar 2027.
```

A run of closed days is a *break*, and one family's part of it is a *stay*. Here, Priya and Tom
share the break at half term. Open spring/index.html in a browser to see and print the pages.

| Page | For | What's on it |
|-|-|-|
| index.html | the teacher | warnings, the hosts, and each child's number of turns |
| charts.html | the wall | a sheet for each school week, with a picture for each job and a name for each turn |
| letter-DATE.html | a host | when to collect and return, the jobs due each day, and the portions to pack |

Look at the print preview, since a week with many jobs may not fit on one sheet. The folder also has
plan.json, which revising needs. It holds excuses and contact details, so don't hand it out.

For your own class, change class.txt and run `plan` again. It always starts afresh, and may move any
host or turn, so once you've sent letters, use `revise` instead.

## Revising it

Say that in February, Mei Chen can no longer take the last weekend, and Sam Reed offers to host. Mei
is the last entry in the example, so two more lines at its end record both. Then give `revise` the
class file, the saved folder, and the first school day that may change.

```console
$ echo '  away: 2027-02-27 to 2027-02-28' >> class.txt
$ echo 'host: Sam Reed' >> class.txt
$ ./pet-calendar revise class.txt spring --from 2027-02-22 --out spring --packs
Care plan for Biscuit, Mon 11 Jan 2027 to Mon 1 Mar 2027

Out of class                        Days  Host
Sat 16 Jan 2027 to Mon 18 Jan 2027     3  Mei Chen
Sat 23 Jan 2027 to Sun 24 Jan 2027     2  Tom Okafor
Sat 30 Jan 2027 to Sun 31 Jan 2027     2  Priya Patel
Sat 6 Feb 2027 to Sun 7 Feb 2027       2  Priya Patel
Sat 13 Feb 2027 to Wed 17 Feb 2027     5  Priya Patel
Thu 18 Feb 2027 to Sun 21 Feb 2027     4  Tom Okafor
Sat 27 Feb 2027 to Sun 28 Feb 2027     2  Sam Reed

Ms Rivera has the school days. Nothing is arranged after Mon 1 Mar 2027.
Withdraw the letter to Mei Chen for Sat 27 Feb 2027 to Sun 28 Feb 2027.
Send the letter to Sam Reed for Sat 27 Feb 2027 to Sun 28 Feb 2027.
Print the chart for Mon 22 Feb 2027 to Sun 28 Feb 2027.
Pack for Sat 27 Feb 2027 to Sun 28 Feb 2027: hamster mix, 4 × 10 g; cucumber or broccoli, 2 × 1 tsp; paper bedding, 2 × 500 ml.
```

The lines from "Withdraw" to "Print" are your list of things to do, and they're on the teacher's
page too. The last line comes from `--packs`, and says what to put in Sam's bag.

## The class file

Each line has a key, a colon and a value. An indented line belongs to the job, child or host above
it, and class.txt has an example of every key.

Keys in bold are required, and those marked + can be repeated.

| Key | Value |
|-|-|
| **pet**, **teacher** | A name. The teacher is the adult for every school day. |
| **first day**, **last day** | School days. To plan a holiday, end on the day that school starts again. |
| school days | Mon, Tue, Wed, Thu, Fri, unless you list others. |
| closed + | Dates and ranges of dates. |
| **reserve** | How many days longer than its stay each pack has to last. |
| contact +, also pack + | A line for every letter: someone to call, or equipment to take. |
| **job** + | A name, and indented under it: |
| · **gap** | The longest that it may wait, in days or weeks. `1 day` is daily. |
| · last done | A date before the first day. Without it, the job is due on the first day. |
| · big cleaning | `yes` to pull it forward to a school day. |
| · adults only | `yes` to keep it from the children. |
| · uses + | A supply, and the portion that's used each time, as in `hamster mix, 7.5 g`. |
| · how + | An instruction for hosts. |
| · picture | hamster, food, water, vegetables, scoop, cage, bath, wheel, health or home. |
| child + | A name, and indented under it: |
| · excused from + | One job's name, or `all jobs`. |
| host + | An adult's name, and indented under it: |
| · free + | The only dates that they can host. Without it, any date will do. |
| · away + | Dates that they can't host. |
| · contact | Shown to a family that they share a break with. |

A comment starts with a # at the start of a line, or with a space on each side, and can then say
anything. Any other # in a value is refused, unless it has a digit straight after it, as in
`Room #4`. That's part of the value, so `child: Ben #2 allergic` is printed on the wall chart.

To leave out a job, child or host, put a # before its heading and before each of its indented lines.
A comment line with `job:`, `child:` or `host:` anywhere in it, as a word of its own in any
capitals, counts as such a heading, so an indented line after it is refused. If the comment is only
a note, reword it. A heading that's deleted, or has lost its key as in `# Tom Okafor`, isn't
noticed, and its indented lines go to the one above.

Each supply needs its own `uses` line, so a semicolon or a second comma outside the line's comment
is refused. All that follows the comma is one portion, like `1 lb 4 oz`, so the seeds in
`hamster mix, 10 g and seeds 5 g` aren't noticed as a second supply.

## What the output means

**Uncovered days.** If no family is free on one day of a break, the whole break is marked UNCOVERED.
It still gets a letter and a pack, for whoever steps in.

**Clashes.** A family has a clash if it's `away` on the day before its stay, or on the day after. It
can still be chosen, when nobody else can keep the hamster as long with fewer clashes. You then get
a warning for each trip to collect, hand over or return the hamster on a day when it's away.

**Packs.** With `--packs`, either command ends with a line for each stay, uncovered or not, in date
order. It has the letter's packing list without the equipment. `revise` gives only the stays from
its date, and the option changes no page and no exit code.

A pack leaves out a job's supplies unless the job is due during the stay, or would be within the
reserve, though the letter describes every job. So with a two-day reserve, a weekly cleaning on
Monday or Tuesday sends spare bedding home each weekend, and one late in the week doesn't. To have
it on Thursdays, give the Thursday before the first day as its `last done`, as the example does.

**The folder.** Without `--out`, neither command saves anything. With it, the whole folder is
replaced, so no old letter is left in it, and any changes that you made to a page are lost. A folder
that holds other files is refused.

**Exit codes.** The code is 0 if every day has an adult, even if there are warnings, and 1 if some
days are uncovered. It's 2 for a mistake in the command or the class file, and 3 if the output
couldn't be written.

## More about revising

The days before `--from` stay as they were, and so do their letters and charts. After it, a break
keeps its hosts if it still works, and the turns stay unless the children, their excuses or their
jobs have changed. Jobs, children and hosts are known by their names, so a job that you reword is a
new job. Exit code 1 and the usual warnings are only about the days from that date.

`revise` compares the new plan with the plan as it was last saved, so changes that you made to a
page by hand don't count. Act on its list before you save another revision, which won't repeat it.
An uncovered stay's letter is listed if it's new or reads differently, but not if it has gone.

Two changes get a warning of their own, on the screen and on the teacher's page:

- **School is now closed on a day before `--from`.** That day is NOT REVISED, and no host is
  arranged. If it's still to come, revise from a school day before it.
- **A host has lost their last `free` line.** They can now be given any day. To record that they've
  cancelled, remove the host, or list the dates as `away`. The warning stops once the revision is
  saved, and isn't given for a folder from before the program recorded those lines.

A revision is refused with exit code 2, and writes nothing, if the first day has changed, the folder
has no readable plan, or `--from` isn't a school day in both plans. So it can't start in the middle
of a break. If a folder is from before there was a plan.json, first run `plan` again with the class
file that it was made from. NOTES.md has the finer rules, such as how ties are broken.

## What's proved

The compiler proves these rules for every class, and in a revision for the days from its date.
They're about the plan that the program works out. Reading the class file is only tested. So is
copying the plan's names, dates and amounts onto the pages and into plan.json, and reading them
back.

- **Days.** The plan has every day from the first to the last. A day is a school day if it's in the
  school week and isn't listed as closed, and otherwise it's closed. The calendar is only refused if
  it ends before it starts, or if either end has no school.
- **Gaps.** No job waits longer than its gap, from when it was last done to the end of the plan. One
  that isn't a big cleaning waits exactly its gap. A big cleaning only falls on a closed day if
  school has been closed for the job's whole gap. A job's date under "If the stay runs over" is
  after the stay, and is one gap after the job was last due.
- **Adults.** The teacher has the school days. Every other day has a host who offered that day, or
  is marked as uncovered. A day is only uncovered if no host is free on some day of the same break,
  and no break is covered in part.
- **Stays.** Every closed day is in exactly one stay, and the stays are in date order. Each has a
  letter, and no two pages have the same file name.
- **Clashes.** No stay goes to a family when another offered all of its days and has fewer clashes,
  unless a revision keeps its break.
- **Handovers.** A host collects from school on the day before the stay, and returns there on the
  day after it, unless another host has that day. Two hosts meet on the evening of the first one's
  last day. If the second is away on that day, they meet the next morning, so nobody collects from
  another host while away. Both are given the same day and time, and told whom to meet.
- **Away days.** The teacher's list has as many warnings for a stay as its host has trips on days
  when they're away. That each names the right trip, and is shown, is only tested.
- **Turns.** Each job that's due in class and isn't for adults has exactly one turn, and there are
  no others. A turn never goes to an excused child, and is only left to the teacher if no child may
  do it. That the wall chart shows the same child is only tested.
- **Fairness.** In a new plan, children with the same excuses get the same number of turns, give or
  take one. Children with different excuses can be further apart, but nobody gets two turns more
  than a child who could have taken all of theirs.
- **Packs.** A pack has a job's supplies if the job is due in the stay, or would be within the
  reserve, and otherwise has none for that job. There's a portion for each time that it's due, and
  enough more to last through the reserve. The sum of a supply's portions is exact.
- **Finishing.** Placing the jobs, turns and hosts always ends, and can't crash unless memory runs
  out. A run that prints its plan ends as "uncovered" if any day is uncovered, and not otherwise.
  Turning that into exit code 1 is only tested.
- **Saving.** Files are only changed by the step that saves a folder, and that only replaces one
  after checking it for the teacher's own files. That the check finds them is only tested.

These are proved of `revise` as well. They rest on finding the saved jobs, children and hosts in the
changed class by name, which is only tested.

- **The past.** The days and letters from before the date are saved again unchanged, and each chart
  that ends before it keeps its jobs and names. Only the days from the date are planned.
- **Newly closed days.** A revision notes just the days before the date that have school in the
  saved plan and are closed in the class file, and the teacher's list has a warning for each day
  that's noted. That the warning gives the right dates, and is shown, is only tested.
- **The changed class.** The days from the date follow the class file's calendar, gaps, excuses,
  reserve and hosts' dates. That they follow its `uses` and `adults only` lines is only tested.
- **Gaps across the date.** A job's first deadline is one gap after it was last due in the saved
  days, or else after `last done`. If that has already gone by, the job is due on the date.
- **Kept breaks.** A break keeps its saved hosts if its dates are unchanged, and each host offers
  their days and has no new clash. Telling a new clash from an old one relies on plan.json, so that
  part is only tested.
- **Revised turns.** Either every turn stays with the child who had it, or the turns are shared
  fairly, counting past ones. For that count, nobody starts more than one behind the child with
  most. Which of the two happens is only tested.
- **What changed.** Each letter and chart that has gone, is new or differs is listed, and no other,
  except an uncovered stay's letter that has gone. That something else is then listed is only
  tested. So are telling whether two differ, and the list's words and order.
- **Refusals.** Once both files have been read, a revision is only refused if the first day has
  changed, or the date isn't a school day in both plans. It saves nothing if it's refused, or has no
  `--out`.

## What's only tested

- Reading the class file, comments included, and turning the plan into words are only tested. Tests
  make up classes with all kinds of dates, school weeks, jobs and portions, and check the rules
  above from the words on the pages alone. Others do so for 512 ways in which families could split a
  long weekend.
- So are the finer choices. These are which of the free hosts comes first when clashes don't decide
  it, which child goes next among those with equally few turns, and which school day a big cleaning
  moves to, without being done needlessly often.
- The rest of revising is checked against a slow model, on made-up classes that are revised up to
  four times running, and by examples. That covers plan.json, matching names, the ties between
  hosts, the chart for the week of the date, the count of real turns, the warnings for a past host's
  return and a lost `free` line, and that revising again changes nothing.
- Tests check that `--packs` gives each stay the supplies and portions of its letter, and changes no
  page. They also check which units a letter adds up under "In all".
- A simulation checks that a crash, a full disk or a second run leaves the old pages or the new
  ones, and that a revision isn't saved if another run has changed the saved plan since it was read.
- A script runs the example in this file, and compares its output with what's shown here.

It isn't proved that reading the files, matching a saved plan to the class and writing the pages
can't crash. Their lookups and sums are checked as the program runs, so a slip there would stop it
with a message. How a browser lays the pages out is neither proved nor tested.

To check a change, run `stet prove --thorough`, and then `stet test --thorough --scripts`. A
module's tests are beside it in src/, and those of the whole command are in src/main.tests and
src/commands/.
