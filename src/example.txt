# A class file. Change it to suit your class. Indented lines belong to the line above them.

pet: Biscuit
teacher: Ms Rivera
contact: Ms Rivera, 555-0100
contact: Oak Street Vets, 555-0199

# Both of these have to be school days. To plan a holiday, end on the day that school starts again.
first day: 2027-01-11
last day: 2027-03-01
school days: Mon, Tue, Wed, Thu, Fri
closed: 2027-01-18 # teacher training
closed: 2027-02-15 to 2027-02-19 # half term

# Each pack lasts this much longer than its stay, in case the hamster comes back late.
reserve: 2 days
also pack: Cage, with its wheel and hideout
also pack: Water bottle and food bowl
also pack: Travel carrier

# A job's gap is the longest that it may wait. "uses" is what it takes each time that it's done.
# The pictures are: hamster, food, water, vegetables, scoop, cage, bath, wheel, health, home.
job: Fill the food bowl
  picture: food
  gap: 1 day
  uses: hamster mix, 10 g

job: Change the water
  picture: water
  gap: 1 day
  how: Tap the spout to check that water comes out.

job: Give fresh vegetables
  picture: vegetables
  gap: 3 days
  uses: cucumber or broccoli, 1 tsp
  how: Take out any that's left from last time.

job: Scoop wet bedding
  picture: scoop
  gap: 2 days
  uses: paper bedding, 500 ml

job: Clean the cage
  picture: cage
  gap: 7 days
  big cleaning: yes
  last done: 2027-01-07
  uses: paper bedding, 12 litres
  uses: bath sand, 150 g
  how: Put Biscuit in the carrier first, and keep a handful of the old nest.

job: Health check
  picture: health
  gap: 1 week
  adults only: yes
  how: Look for bright eyes, a dry tail and even teeth.

child: Amara
child: Ben
  excused from: Clean the cage
  excused from: Scoop wet bedding
child: Chloe
child: Dev
child: Elif
child: Finn
  excused from: all jobs
child: Grace
child: Hugo
child: Imani
child: José
child: Kai
child: Lena

# A host is an adult. Without a "free" line, they can have any day on which they aren't away.
host: Priya Patel
  contact: 555-0111
  away: 2027-02-18 to 2027-02-28

host: Tom Okafor
  contact: 555-0122
  free: 2027-01-23 to 2027-01-24, 2027-02-17 to 2027-02-21

host: Mei Chen
  contact: 555-0133
  away: 2027-02-13 to 2027-02-21
