// A made-up class, for generated tests. It writes its own class file, and works out its school days
// and offers without the program's help.

import time { Date }
import zone

// The longest plan is from day 0 to this day.
const longest = 28

pub type Start = Int where 0 <= it <= 3000
pub type DayNumber = Int where 0 <= it <= longest
pub type Count = Int where 0 <= it <= 8
pub type Hundredths = Int where 1 <= it <= 100_000_000

pub data Days { first: DayNumber, more: Count }

// A plan has to start on a school day.
pub type Holiday = Days where it.first > 0

pub table Unit | suffix: Str {
  grams        | " g"
  spoons       | " heaped tsp"
  counted      | ""
}

pub data Portion { hundredths: Hundredths, unit: Unit }
pub type Portions = List<Portion> where it.size <= 2

// `waited` is none if the file doesn't say when the job was last done.
pub data Job { waited: Count?, slack: Count, is_big: Bool, is_for_adults: Bool, uses: Portions }

pub data Host { free: List<Days>, away: List<Days> }
pub type Hosts = List<Host> where it.size <= 3
pub type Excuses = List<[Bool; 3]> where it.size <= 4

pub data Sketch {
  start: Start,  // In days after Monday 11 January 2027.
  shorter_by: DayNumber,
  week: [Bool; 7]?,  // From Monday. If it's none, the file leaves the week out.
  closed: List<Holiday>,
  reserve: Count,
  jobs: [Job; 3],
  is_excused: Excuses,  // By child, and then by job.
  hosts: Hosts,
}

// A job with no `last done`, that uses 7.5 g each time.
pub fn plain_job(gap: Int, is_big: Bool = false) -> Job {
  uses: List<Portion> = [Portion { hundredths: 750, unit: :grams }]
  Job { waited: none, slack: gap - 1, is_big, is_for_adults: false, uses }
}

// A class with no children that starts on a Monday, and has Friday to Monday off from day `friday`.
pub fn with_long_weekend(
  friday: DayNumber,
  last_day: DayNumber,
  take jobs: [Job; 3],
  take hosts: Hosts,
) -> Sketch {
  Sketch {
    start: 0,
    shorter_by: longest - last_day,
    week: none,
    closed: [Days { first: friday, more: 3 }],
    reserve: 2,
    jobs,
    is_excused: [],
    hosts,
  }
}

fn includes(ranges: [Days], day: Int) -> Bool {
  ranges.any(days => days.first <= day <= days.first + days.more)
}

pub fn Host.is_away(self, day: Int) -> Bool { includes(@away, day) }

pub fn Host.is_free(self, day: Int) -> Bool {
  (@free.is_empty() or includes(@free, day)) and not @is_away(day)
}

pub fn Sketch.host_called(self, name: Str) -> Host {
  @hosts[name.trim_prefix("Host").to_int() else panic("{name} isn't a host")]
}

pub fn Job.gap(self) -> Int { (@waited else 0) + 1 + @slack }

pub fn Job.last_done(self) -> Int {
  if @waited is some(days) { -1 - days } else { -@gap() }
}

// Returns what `count` portions come to, such as "7.5 g".
pub fn Portion.times(self, count: Int) -> Text {
  total = @hundredths * count
  fraction = ".{(total % 100).zero_pad(2)}".trim_suffix("0").trim_suffix(".0")
  "{total / 100}{fraction}{@unit.suffix}"
}

pub fn Sketch.date(self, day: Int, pattern: Str = "%F") -> Text {
  monday = Date { year: 2027, month: 1, day: 11 }.start_of_day()
  zone.format(pattern, monday + 24h * (@start + day))
}

pub fn Sketch.short_date(self, day: Int) -> Text { @date(day, "%a %-d %b %Y") }

pub fn Sketch.long_date(self, day: Int) -> Text { @date(day, "%A %-d %B %Y") }

pub fn Sketch.span(self, first: Int, last: Int) -> Text {
  if first == last { @short_date(first) } else { "{@short_date(first)} to {@short_date(last)}" }
}

// Weekdays count from 0 for Monday.
pub fn Sketch.weekday(self, day: Int) -> Int { (@start + day) % 7 }

// A plan has to start on a school day, so the week always has the first day's weekday.
fn Sketch.is_in_week(self, weekday: Int) -> Bool {
  weekday == @weekday(0) or if @week is some(days) { days[weekday] } else { weekday < 5 }
}

pub fn Sketch.is_open(self, day: Int) -> Bool {
  @is_in_week(@weekday(day)) and not includes(@closed, day)
}

pub fn Sketch.last_day(self) -> Int {
  var day = longest - @shorter_by
  while not @is_open(day) { day -= 1 }
  day
}

fn Sketch.lines(self, key: Str, ranges: [Days]) -> Text {
  ranges
    .map(days => {
      end = if days.more == 0 { "" } else { " to {@date(days.first + days.more)}" }
      "{key}: {@date(days.first)}{end}\n"
    })
    .join("")
}

fn yes_or_no(is_so: Bool) -> Str {
  if is_so { "yes" } else { "no" }
}

pub fn Sketch.file(self) -> Text {
  var text = "pet: Nibbles\nteacher: Teacher\nreserve: {@reserve} days\n"
  text.add("first day: {@date(0)}\nlast day: {@date(@last_day())}\n")
  if @week is not none or @weekday(0) >= 5 {
    var names = List<Text>()
    for weekday, name in ["Mon", "Tue", "Wed", "Thu", "Fri", "Sat", "Sun"] {
      if @is_in_week(weekday) { names.push(name) }
    }

    text.add("school days: {names.join(", ")}\n")
  }

  text.add(@lines("closed", @closed))
  for at, job in @jobs {
    text.add("job: Job{at}\n gap: {job.gap()} days\n")
    text.add(
      " big cleaning: {yes_or_no(job.is_big)}\n adults only: {yes_or_no(job.is_for_adults)}\n"
    )
    if job.waited is not none { text.add(" last done: {@date(job.last_done())}\n") }
    for portion in job.uses { text.add(" uses: Stuff, {portion.times(1)}\n") }
  }

  for at, excuses in @is_excused {
    text.add("child: Child{at}\n")
    if excuses.all(is_excused => is_excused) {
      text.add(" excused from: all jobs\n")
      continue
    }

    for job, is_excused in excuses {
      if is_excused { text.add(" excused from: Job{job}\n") }
    }
  }

  for at, host in @hosts {
    text.add(
      "host: Host{at}\n contact: 555-{at}\n{@lines(" free", host.free)}{@lines(" away", host.away)}"
    )
  }

  text
}
