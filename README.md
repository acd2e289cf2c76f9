# Class Pet Care Calendar

Turns a hamster's care needs and the school calendar into weekly picture charts for the children,
and a letter and packing list for each family that takes it home.

## Running it

    stet build -o pet-calendar
    ./pet-calendar example > class.txt
    ./pet-calendar plan class.txt --out spring

Change class.txt to suit your class, and run the last line again. It prints who has the hamster
when school is closed, and without `--out` that's all it does. Open spring/index.html in a browser
to see and print the pages:

| Page | For | What's on it |
|-|-|-|
| index.html | the teacher | warnings, the hosts, and each child's number of turns |
| charts.html | the wall | a sheet for each school week, with a picture for each job and a name for each turn |
| letter-DATE.html | a host | when to collect and return, the jobs due each day, and the portions to pack |

Each run replaces the whole folder, so no old letter is left in it. A folder that holds other files
is refused.

The exit code is 0 if every day has an adult, 1 if the plan was made but some days are UNCOVERED,
2 for a mistake in the command or the class file, and 3 if the output couldn't be written.

## The class file

    pet: Biscuit
    teacher: Ms Rivera
    first day: 2027-01-11
    last day: 2027-03-01
    closed: 2027-01-18, 2027-02-15 to 2027-02-19 # a comment
    reserve: 2 days

    job: Clean the cage
      gap: 7 days
      big cleaning: yes
      picture: cage
      uses: paper bedding, 12 litres

    child: Amara
    child: Ben
      excused from: Clean the cage

    host: Priya Patel
      away: 2027-02-27 to 2027-02-28
    host: Tom Okafor

Keys in bold are required, and those marked + can be repeated.

| Key | Value |
|-|-|
| **pet**, **teacher** | A name. The teacher is the adult for every school day. |
| **first day**, **last day** | School days. To plan a holiday, end on the day that school starts again. |
| school days | Mon, Tue, Wed, Thu, Fri, unless you list others. |
| closed + | Dates and ranges of dates. |
| **reserve** | How many days longer than its stay each pack has to last. |
| contact +, also pack + | A line for every letter: someone to call, or equipment to take. |
| **job** + | A name, and indented under it: |
| · **gap** | The longest that it may wait, in days or weeks. `1 day` is daily. |
| · last done | A date before the first day. Without it, the job is due on the first day. |
| · big cleaning | `yes` to pull it forward to a school day. |
| · adults only | `yes` to keep it from the children. |
| · uses + | A supply, and the portion that's used each time, as in `hamster mix, 7.5 g`. |
| · how + | An instruction for hosts. |
| · picture | hamster, food, water, vegetables, scoop, cage, bath, wheel, health or home. |
| child + | A name, and indented under it: |
| · excused from + | One job's name, or `all jobs`. |
| host + | An adult's name, and indented under it: |
| · free + | The only dates that they can host. Without it, any date will do. |
| · away + | Dates that they can't host. |
| · contact | Shown to a family that they share a break with. |

## What's proved

These hold for every plan that the program makes, given the class as it was read:

- No job waits longer than its gap, from when it was last done to the end of the plan.
- A big cleaning only falls on a closed day if school has been closed for the job's whole gap.
- Every day has the teacher, has a host who offered that day, or is marked as uncovered. The teacher
  never has a day that's listed as closed.
- A day is only uncovered if no host is free on some day of the same break, and no break is covered
  in part.
- No child is given a job that they're excused from, or one for adults.
- No child gets two turns more than a child who may do all the same jobs.
- Every closed day is in a stay. A stay's pack has each supply of each job: a portion for every time
  that the job is due, and spares that last through the reserve.

## What's only tested

- Reading the class file, the dates of weekdays, and the words on the pages. One test makes up
  classes, and checks the gaps, adults, excuses and portions from the charts and letters alone.
- That each job in class is offered to the children exactly once, and the choice among children or
  hosts who could equally go next.
- That a crash, a full disk or a second run leaves the old pages or the new ones, and that other
  files are left alone.
- That a plan is made at all: a slip in the program would stop it with a message.

How a browser lays the pages out isn't tested, so look at the print preview.
