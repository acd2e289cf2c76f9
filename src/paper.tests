// Checks the spec's rules from end to end. It writes a class file, and then reads only the words
// on the pages, so it covers the reading and the drawing that the proofs leave out.

import ./calendar { Span }
import ./charts
import ./letters
import ./overview
import ./packs
import ./reading { pack_line_from, planned, words_of }
import ./sketches { Days, Host, Sketch, plain_job, with_long_weekend }
import ./summary

type Paper {
  sketch: Sketch,
  wall: Text,
  post: List<Text>,
  index: Text,
  screen: Text,
  packs: List<Text>,
}

fn printed(sketch: Sketch) -> Paper {
  plan = planned(sketch.file())
  Paper {
    sketch,
    wall: words_of(charts.render(plan)),
    post: plan.stays.map(stay => words_of(letters.render(plan, stay))),
    index: words_of(overview.render(plan)),
    screen: summary.text(plan),
    packs: packs.lines(plan).lines().map(line => "{line}"),
  }
}

fn cells(row: Str) -> List<Text> { row.split('|').map(cell => "{cell.trim()}") }

// Returns the adult in charge and then each job's cell, or none if the day is on no chart. A job
// with no row that week has an empty cell.
fn Paper.chart_column(self, day: Int) -> List<Text>? {
  heading = @sketch.date(day, "%A %-d %B")
  chart =
    try @wall.split_text("Who is helping").first_where(chart => chart.contains("| {heading} |"))
  rows = chart.lines().map(row => cells(row))
  column = rows.filter_map(row => row.find(heading))[0]
  ["Grown-up in charge", "Job0", "Job1", "Job2"].map(
    label => rows.first_where(row => row[0] == label).map(row => row[column]) else ""
  )
}

// What the pages say about one day. `letter` is none on a school day.
type Entry { adult: Text, jobs: List<Text>, letter: Size? }

fn Paper.entry(self, day: Int) -> Entry {
  label = "{@sketch.short_date(day)} |"
  count = @post.sum(letter => letter.count("\n{label}"))
  expect count == if @sketch.is_open(day) { 0 } else { 1 }

  at = @post.find_where(letter => letter.contains("\n{label}")) else {
    column = @chart_column(day) else panic("a school day has no chart")
    return Entry { adult: column[0], jobs: column[1..], letter: none }
  }

  lines = @post[at].lines()
  greeting = lines.filter(line => line.starts_with("Dear "))[0]
  expect greeting.starts_with("Dear ___") == @post[at].contains("UNCOVERED")
  Entry {
    adult: if greeting.starts_with("Dear ___") {
      "UNCOVERED"
    } else {
      greeting[5..].trim_suffix(",")
    },
    jobs: cells(lines.filter(line => line.starts_with(label))[0])[1..4],
    letter: at,
  }
}

fn Paper.entries(self) -> List<Entry> { List.filled_by(@sketch.last_day() + 1, day => @entry(day)) }

fn check_adults(sketch: Sketch, entries: [Entry]) {
  for day, entry in entries {
    if sketch.is_open(day) {
      expect entry.adult == "Teacher"
      continue
    }

    var first = day, is_coverable = true
    while not sketch.is_open(first - 1) { first -= 1 }
    for other in first..entries.size {
      if sketch.is_open(other) { break }
      if not sketch.hosts.any(host => host.is_free(other)) { is_coverable = false }
    }

    var allowed = List<Text>()
    for at, host in sketch.hosts {
      if host.is_free(day) { allowed.push("Host{at}") }
    }

    expect if is_coverable { allowed.has(entry.adult) } else { entry.adult == "UNCOVERED" }
  }
}

fn check_gaps(sketch: Sketch, entries: [Entry]) {
  for at, job in sketch.jobs {
    var latest = job.last_done(), last_open = 0
    for day, entry in entries {
      if sketch.is_open(day) { last_open = day }
      if entry.jobs[at] != "" {
        expect job.is_big or day - latest == job.gap()
        expect not job.is_big or day == last_open or day - last_open >= job.gap()
        latest = day
      }

      expect day - latest < job.gap()
    }
  }
}

fn check_turns(sketch: Sketch, entries: [Entry]) {
  for entry in entries.filter(entry => entry.letter is none) {
    for at, job in sketch.jobs {
      var allowed = List<Text>()
      for child, excuses in sketch.is_excused {
        if not excuses[at] and not job.is_for_adults { allowed.push("Child{child} O") }
      }

      if allowed.is_empty() { allowed.push("Teacher O") }
      expect entry.jobs[at] == "" or allowed.has(entry.jobs[at])
    }
  }

  turns = List.filled_by(
    sketch.is_excused.size,
    child => entries.sum(entry => entry.jobs.count(cell => cell == "Child{child} O")),
  )
  for a, excuses in sketch.is_excused {
    for b, others in sketch.is_excused {
      may_do_the_same =
        [0, 1, 2].all(job => sketch.jobs[job].is_for_adults or excuses[job] == others[job])
      expect not may_do_the_same or turns[a] <= turns[b] + 1
    }
  }
}

// The day on which a job is next done, if the stay runs over.
fn overrun_day(sketch: Sketch, entries: [Entry], stay: Span, at: Size) -> Int {
  job = sketch.jobs[at]
  latest =
    entries[..stay.last + 1].find_last_where(entry => entry.jobs[at] != "") else job.last_done()
  latest + job.gap()
}

fn check_pack(sketch: Sketch, entries: [Entry], letter: Str, stay: Span) {
  var expected = List<Text>()
  for at, job in sketch.jobs {
    due = entries[stay.first..stay.last + 1].count(entry => entry.jobs[at] == "O")
    if due == 0 and overrun_day(sketch, entries, stay, at) - stay.last > sketch.reserve { continue }
    spare = (sketch.reserve + job.gap() - 1) / job.gap()
    total = due + spare
    for portion in job.uses {
      expected.push(
        "O Stuff Job{at} | {total} × {portion.times(1)} | {due} | {spare} | {portion.times(total)} |"
      )
    }
  }

  expect letter.lines().filter(line => line.starts_with("O Stuff")).join("\n")
    == expected.join("\n")
}

// Returns the runs of closed days with one adult.
fn stays_in(entries: [Entry]) -> List<Span> {
  var stays = List<Span>(), first = 0
  for day in 1..entries.size {
    if entries[day].adult == entries[first].adult { continue }
    if entries[first].adult != "Teacher" { stays.push(Span { first, last: day - 1 }) }
    first = day
  }

  stays
}

// Each stay goes to the host who could keep the hamster longest. Ties go to the one who is away on
// fewer of the days beside it, then who has hosted least, then who offered least, and then by
// order.
fn check_choice(sketch: Sketch, entries: [Entry], stay: Span) {
  chosen = entries[stay.first].adult
  if chosen == "UNCOVERED" { return }

  closed = List.filled_by(entries.size, day => day).filter(day => not sketch.is_open(day))
  var ranking = List<(Int, Int, Int, Int, Text)>()
  for at, host in sketch.hosts {
    var end = stay.first
    while closed.has(end) and host.is_free(end) { end += 1 }
    clashes = [stay.first - 1, end].count(day => host.is_away(day))
    hosted = entries[..stay.first].count(entry => entry.adult == "Host{at}")
    ranking.push((-end, clashes, hosted, closed.count(day => host.is_free(day)), "Host{at}"))
  }

  best = ranking.sorted()[0]
  expect chosen == best.4
  expect stay.last + 1 == -best.0
}

fn with_contact(host: Str) -> Text { "{host} (555-{host.trim_prefix("Host")})" }

// When two families meet, if `last` is the first one's last day.
fn meeting(sketch: Sketch, entries: [Entry], last: Int) -> Text {
  if sketch.host_called(entries[last + 1].adult).is_away(last) {
    "{sketch.long_date(last + 1)}, in the morning"
  } else {
    "{sketch.long_date(last)}, in the evening"
  }
}

fn check_handovers(sketch: Sketch, entries: [Entry], letter: Str, stay: Span) {
  eve = stay.first - 1
  collection = if sketch.is_open(eve) {
    "Collect on {sketch.long_date(eve)}, from school at the end of the day."
  } else {
    "Collect on {meeting(sketch, entries, eve)}, from {with_contact(entries[eve].adult)}."
  }

  next = stay.last + 1
  handing_back = if sketch.is_open(next) {
    "Return on {sketch.long_date(next)}, to school in the morning,"
  } else {
    "Hand over on {meeting(sketch, entries, stay.last)}, to {with_contact(entries[next].adult)}."
  }

  lines = letter.lines()
  expect lines[1] == sketch.span(stay.first, stay.last)
  expect letter.contains(
    " for {stay.size().with_noun("day", "days")}.\n{collection}\n{handing_back}"
  )
}

fn check_overrun(sketch: Sketch, entries: [Entry], letter: Str, stay: Span) {
  guide =
    letter.cut_text("If the stay runs over |\n").1 else panic("a letter has a guide to the jobs")
  for at, job in sketch.jobs {
    next = overrun_day(sketch, entries, stay, at)
    how_often = if job.gap() == 1 { "day" } else { "{job.gap()} days" }
    row = cells(guide.lines()[at])
    expect row[0] == "Job{at}"
    expect row[1].starts_with("Adults only.") == job.is_for_adults
    expect job.uses.all(portion => row[1].contains("Use {portion.times(1)} "))
    expect row[2] == "{sketch.short_date(next)}, then every {how_often}"
  }
}

// The class is told what the hosts were told, for the closed days of each week with school.
fn check_closed_days_on_charts(paper: Paper, entries: [Entry]) {
  for day, entry in entries {
    if entry.letter is none { continue }
    monday = day - paper.sketch.weekday(day)
    has_chart =
      entries[max(monday, 0)..min(monday + 7, entries.size)].any(other => other.letter is none)
    mark = if entry.adult == "UNCOVERED" { "Who?" } else { "at home" }
    jobs: List<Text> = entry.jobs.map(cell => cell.replace("O", mark))
    expect paper.chart_column(day) == if has_chart { some([entry.adult] + jobs) } else { none }
  }
}

// The teacher is shown every stay, and warned of just those that have no host.
fn check_teachers_lists(paper: Paper, entries: [Entry], stays: [Span]) {
  var index_rows = "", screen_rows = List<Text>(), warnings = List<Text>()
  for stay in stays {
    dates = paper.sketch.span(stay.first, stay.last)
    adult = entries[stay.first].adult
    index_rows.add("{dates} | {adult} | Letter and pack |\n")
    screen_rows.push("{dates} {stay.size()} {adult}")
    if adult == "UNCOVERED" { warnings.push("UNCOVERED: {dates}") }
  }

  expect paper.index.contains("\nDays | Host | To print |\n{index_rows}Turns\n")
  screen: List<Text> = paper.screen.lines().map(line => line.words().list().join(" "))
  expect screen.filter(line => line.split(' ').get(1)?.to_int() is not none) == screen_rows
  for words in [paper.index, paper.screen] {
    flagged = words.lines().filter(line => line.starts_with("UNCOVERED: "))
    expect flagged.map(line => "{line.cut('.').0}") == warnings
    for at, job in paper.sketch.jobs {
      expect words.contains("No child may do \"Job{at}\"")
        == (not job.is_for_adults and entries.any(entry => entry.jobs[at] == "Teacher O"))
    }
  }
}

// Puts a line of a letter that sends its host somewhere in the words of a warning.
fn errand_in(line: Str) -> Text {
  match line.words().list() {
    ["Collect", "on", _, _, _, _, "from", "school", ..] => "collect Nibbles from school"
    ["Return", "on", _, _, _, _, "to", "school", ..] => "return Nibbles to school"
    ["Hand", "over", "on", _, _, _, _, "in", "the", _, "to", next, ..] =>
      "hand Nibbles over to {next}"
    else => panic("there's no warning for a host who is away for this: {line}")
  }
}

// The teacher is warned just when a letter sends its host anywhere on a day when they're away.
fn check_trips(paper: Paper) {
  sketch = paper.sketch
  var expected = List<Text>()
  for day in 0..=sketch.last_day() {
    when = " on {sketch.long_date(day)},"
    for letter in paper.post {
      for at, host in sketch.hosts {
        if not host.is_away(day) or not letter.contains("Dear Host{at},") { continue }
        for line in letter.lines().filter(line => line.contains(when)) {
          expected.push(
            "Host{at} is away on {sketch.short_date(day)}, but is asked to {errand_in(line)} that day."
          )
        }
      }
    }
  }

  for words in [paper.index, paper.screen] {
    expect words.lines().filter(line => line.contains(" is away ")).join("\n")
      == expected.join("\n")
  }
}

fn check_turn_table(paper: Paper, entries: [Entry]) {
  for child, excuses in paper.sketch.is_excused {
    var row = "\nChild{child} |", total = 0
    for at, job in paper.sketch.jobs {
      count = entries.count(entry => entry.jobs[at] == "Child{child} O")
      total += count
      if not job.is_for_adults {
        row.add(if excuses[at] { " excused |" } else { " {count} |" })
      }
    }

    expect paper.index.contains("{row} {total} |")
  }
}

fn check(sketch: Sketch) {
  paper = printed(sketch)
  entries = paper.entries()
  check_adults(sketch, entries)
  check_gaps(sketch, entries)
  check_turns(sketch, entries)
  check_turn_table(paper, entries)
  check_closed_days_on_charts(paper, entries)
  check_trips(paper)

  stays = stays_in(entries)
  check_teachers_lists(paper, entries, stays)
  expect paper.post.size == stays.size
  expect paper.packs == paper.post.map(letter => pack_line_from(letter))
  for at, stay in stays {
    letter = paper.post[at]
    days = entries[stay.first..stay.last + 1]
    expect days.all(entry => entry.letter == at)
    check_choice(sketch, entries, stay)
    check_pack(sketch, entries, letter, stay)
    check_handovers(sketch, entries, letter, stay)
    check_overrun(sketch, entries, letter, stay)
  }
}

test "the printed pages keep the rules" (sketch: Sketch) { check(sketch) }

// The days from Friday 15 to Monday 18 January, with a bit of `pattern` for each.
fn days_in(pattern: Int) -> List<Days> {
  [4, 5, 6, 7]
    .filter(day => ((pattern >> (day - 4)) & 1) == 1)
    .map(day => Days { first: day, more: 0 })
}

fn long_weekend(hosts: List<Host>) -> Sketch {
  jobs = [plain_job(1), plain_job(2), plain_job(3, is_big: true)]
  with_long_weekend(friday: 4, last_day: 8, jobs: jobs, hosts: hosts)
}

// Generated classes seldom have a handover.
test "the pages keep the rules, however three families split a long weekend" {
  for free in 0..16 {
    for away in 0..16 {
      check(long_weekend([
        Host { free: days_in(free), away: [] },
        Host { free: [], away: days_in(away) },
        Host { free: [Days { first: 5, more: 0 }], away: [] },
      ]))
    }
  }
}

test "the pages keep the rules, whenever two families are away in a long weekend" {
  for first in 0..16 {
    for second in 0..16 {
      check(long_weekend([
        Host { free: [], away: days_in(first) },
        Host { free: [], away: days_in(second) },
        Host { free: days_in(0b0110), away: [Days { first: 4, more: 0 }] },
      ]))
    }
  }
}
