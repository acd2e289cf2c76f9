// Revises made-up classes several times running, and checks each result against a slow model of
// the rules. A day is counted from the first day of term.

import time
import ./changes
import ./charts
import ./diary { Day }
import ./packs
import ./plan { Plan }
import ./reading { pack_line_from, planned, revised, revision_of, words_in }
import ./revision { Revision }
import ./saved { Saved }
import ./sketches {
  Count, DayNumber, Days, Excuses, Holiday, Host, Job, Sketch, plain_job, with_long_weekend,
}
import ./summary

type Place = Int where 0 <= it <= 2

type Edit =
  | cancel(Place, Days)
  | change_offers([List<Days>; 3])
  | add_host
  | drop_host
  | close(Holiday)
  | reopen
  | change_week([Bool; 7])
  | move_end(DayNumber)
  | change_job(Place, Job)
  | change_children(Excuses)
  | change_reserve(Count)

type Step { edit_made: Edit, from: DayNumber }
type Steps = List<Step> where 1 <= it.size <= 4

fn edited(take sketch: Sketch, change: Edit) -> Sketch {
  var next = sketch, hosts: List<Host> = next.hosts
  match change {
    :cancel(host, days) => if host < hosts.size { hosts[host].away.push(days) }
    :change_offers(offers) => for at, edit host in hosts { host.free = offers[at] }
    :add_host => if hosts.size < 3 { hosts.push(Host { free: [], away: [] }) }
    :drop_host => _ = hosts.pop()
    :close(days) => next.closed.push(days)
    :reopen => _ = next.closed.pop()
    :change_week(week) => next.week = week
    :move_end(shorter_by) => next.shorter_by = shorter_by
    :change_job(at, job) => next.jobs[at] = job
    :change_children(excuses) => next.is_excused = excuses
    :change_reserve(days) => next.reserve = days
  }

  Sketch { ..next, hosts }
}

// A plan, with the class that each of its days was last planned or kept for.
type Term { plan: Plan, days: List<Day>, classes: List<Sketch> }

fn Term.new(take plan: Plan, past: [Sketch], sketch: Sketch) -> Term {
  days = Saved(plan).diary.days
  Term { classes: List.filled_by(days.size, day => past.get(day) else sketch), plan, days }
}

fn Term.is_open(self, day: Int) -> Bool { @days.get(day)?.adult is some(:teacher(_)) }

fn Term.host(self, day: Int) -> Int? {
  :host(name) = try @days.get(day)?.adult else return none
  name.trim_prefix("Host").to_int()
}

fn Term.is_due(self, job: Int, day: Int) -> Bool {
  @days[day].tasks.any(task => task.job == "Job{job}")
}

// Returns each turn from `from` as its day, job and child.
fn Term.turns(self, from: Int) -> List<(Int, Int, Int)> {
  var found = List<(Int, Int, Int)>()
  for day in from..@days.size {
    for task in @days[day].tasks {
      name = task.child else continue
      found.push((day, number_in(task.job), number_in(name)))
    }
  }

  found
}

fn number_in(name: Str) -> Int { Int(name[name.size - 1] - '0') }

fn check_gaps(sketch: Sketch, term: Term, from: Int) {
  for at, job in sketch.jobs {
    var latest = job.last_done(), last_open = 0
    for day in 0..term.days.size {
      deadline = max(latest + job.gap(), from)
      if term.is_open(day) { last_open = day }
      if term.is_due(at, day) { latest = day }
      if day < from { continue }

      expect if latest == day { job.is_big or day == deadline } else { day < deadline }
      expect latest != day or not job.is_big or day == last_open or day - last_open >= job.gap()
    }
  }
}

fn days_from(first: Int, end: Int) -> List<Int> { List.filled_by(end - first, at => first + at) }

fn still_works(sketch: Sketch, before: Term, first: Int, end: Int) -> Bool {
  before.is_open(first - 1) and before.is_open(end) and days_from(first, end).all(day => {
    at = before.host(day) else return false
    host = sketch.hosts.get(at) else return false
    host.is_free(day)
      and [day - 1, day + 1].all(
        beside => not host.is_away(beside) or before.classes[day].hosts[at].is_away(beside)
      )
  })
}

fn expected_hosts(sketch: Sketch, before: Term, from: Int) -> List<Int?> {
  size = sketch.last_day() + 1
  closed = days_from(0, size)
    .filter(day => not if day < from { before.is_open(day) } else { sketch.is_open(day) })
  var hosts = List.filled_by(size, day => if day < from { before.host(day) } else { none })
  var to_arrange = List<(Int, Int)>()
  for first in closed.filter(day => day > from and not closed.has(day - 1)) {
    var end = first
    while closed.has(end) { end += 1 }
    if still_works(sketch, before, first, end) {
      for day in first..end { hosts[day] = before.host(day) }
    } else if days_from(first, end).all(day => sketch.hosts.any(host => host.is_free(day))) {
      to_arrange.push((first, end))
    }
  }

  for (start, end) in to_arrange {
    var first = start
    while first < end {
      var ranking = List<(Int, Int, Int, Int, Int, Int)>()
      for at, host in sketch.hosts {
        var stop = first
        while stop < end and host.is_free(stop) { stop += 1 }
        clashes = [first - 1, stop].count(day => host.is_away(day))
        had = days_from(first, stop).count(day => before.host(day) == at)
        hosted = hosts.count(other => other == at)
        ranking.push((-stop, clashes, -had, hosted, closed.count(day => host.is_free(day)), at))
      }

      best = ranking.sorted()[0]
      for day in first..-best.0 { hosts[day] = best.5 }
      first = -best.0
    }
  }

  hosts
}

fn check_turns(sketch: Sketch, before: Term, after: Term, from: Int) {
  var chores = List<(Int, Int)>()
  for day in from..after.days.size {
    for at, job in sketch.jobs {
      if after.is_due(at, day)
          and sketch.is_open(day)
          and not job.is_for_adults
          and sketch.is_excused.any(excuses => not excuses[at]) {
        chores.push((day, at))
      }
    }
  }

  turns = after.turns(from)
  expect turns.map(turn => (turn.0, turn.1)) == chores
  expect turns.all(((_, job, child)) => not sketch.is_excused[child][job])
  if before.classes[from..].all(class => class.is_excused == sketch.is_excused)
      and before.turns(from).map(turn => (turn.0, turn.1)) == chores {
    expect turns == before.turns(from)
    return
  }

  real = List.filled_by(
    sketch.is_excused.size,
    child => before.turns(0).count(turn => turn.0 < from and turn.2 == child),
  )
  counts = List.filled_by(
    real.size,
    child => max(real[child], (real.max() else 0) - 1) + turns.count(turn => turn.2 == child),
  )
  for a, count in counts {
    for b, excuses in sketch.is_excused {
      could_stand_in = turns.all(turn => turn.2 != a or not excuses[turn.1])
      expect not could_stand_in or count <= counts[b] + 1
    }
  }
}

// A letter or a chart, as it's printed. `name` is how the teacher is told of it.
type Sheet { name: Text, first: Int, last: Int, html: Text }

fn Term.letters(self, sketch: Sketch) -> List<Sheet> {
  Saved(@plan).diary.letters.map(letter => {
    first = time.days_between(@days[0].date, letter.dates.first)
    last = time.days_between(@days[0].date, letter.dates.last)
    whose = if @host(first) is some(host) {
      "to Host{host} for"
    } else {
      "for the uncovered stay of"
    }

    name = "the letter {whose} {sketch.span(first, last)}"
    Sheet { name, first, last, html: letter.page }
  })
}

fn Term.charts(self, sketch: Sketch) -> List<Sheet> {
  printed = charts.render(@plan).text().split_text("<section").list()[1..]
  var sheets = List<Sheet>()
  for monday in -sketch.weekday(0)..@days.size by 7 {
    first = max(monday, 0)
    last = min(monday + 6, @days.size - 1)
    if not days_from(first, last + 1).any(day => @is_open(day)) { continue }
    html = printed[sheets.size].trim()
    sheets.push(Sheet { name: "the chart for {sketch.span(first, last)}", first, last, html })
  }

  expect sheets.size == printed.size
  sheets
}

fn changes_between(before: Plan, after: Plan) -> List<changes.Change> {
  changes.between(Saved(before).diary, Saved(after).diary)
}

fn check_sheets(sketch: Sketch, before: Term, after: Term, from: Int) {
  (sent, post) = (before.letters(sketch), after.letters(sketch))
  (pinned, wall) = (before.charts(sketch), after.charts(sketch))
  expect (post + wall).filter(sheet => sheet.last < from)
    == (sent + pinned).filter(sheet => sheet.last < from)

  var lines = List<Text>()
  for sheet in sent {
    if before.host(sheet.first) is none { continue }
    if not post.any(other => other.name == sheet.name) { lines.push("Withdraw {sheet.name}.") }
  }

  for sheet in post {
    verb = if after.host(sheet.first) is none { "Print" } else { "Send" }
    if not sent.has(sheet) { lines.push("{verb} {sheet.name}.") }
  }

  for sheet in pinned {
    if not wall.any(other => other.first == sheet.first) { lines.push("Take down {sheet.name}.") }
  }

  for sheet in wall {
    if not pinned.has(sheet) { lines.push("Print {sheet.name}.") }
  }

  // An uncovered stay's letter that has gone isn't listed, so something else has to be.
  said = changes.lines(changes_between(before.plan, after.plan))
  is_unchanged = post == sent and wall == pinned
  expect said == if is_unchanged { ["No letter or chart has changed."] } else { lines }
  expect not said.is_empty()
}

// There's a line for each letter that's saved from the date, covered or not, and they agree.
fn check_packs(term: Term, from: Int) {
  post = Saved(term.plan).diary.letters.filter(letter => letter.dates.first >= term.days[from].date)
  expect packs.lines(term.plan)
    == post.map(letter => "{pack_line_from(words_in(letter.page))}\n").join("")
}

// The warnings of what has changed since the last save come after all the others.
fn check_warnings(saved_from: Sketch, sketch: Sketch, before: Term, after: Revision, from: Int) {
  var expected = List<Text>()
  missed = days_from(0, from).filter(day => before.is_open(day) and not sketch.is_open(day))
  for first in missed.filter(day => not missed.has(day - 1)) {
    var last = first
    while missed.has(last + 1) { last += 1 }
    expected.push(
      "NOT REVISED: {sketch.span(first, last)}. School is now closed then, and no host is arranged."
    )
  }

  for at, host in sketch.hosts {
    if host.free.is_empty()
        and saved_from.hosts.get(at) is some(as_saved)
        and as_saved.free.size > 0 {
      expected.push(
        "Host{at} no longer has a free line, so can be given any day. If they've cancelled, remove the host."
      )
    }
  }

  warnings = summary.warnings(after.plan, after.notices)
  others = warnings.filter(
    warning => not (warning.contains("NOT REVISED") or warning.contains("free line"))
  )
  expect warnings == others + expected
}

fn check_nothing_more_changes(sketch: Sketch, term: Term, from: Int) {
  for day in from..term.days.size {
    if not sketch.is_open(day) { continue }
    again = revised(term.plan, sketch.file(), sketch.date(day))
    expect Saved(again) == Saved(term.plan)
  }
}

fn check(take first: Sketch, steps: [Step]) {
  var sketch = first
  var term = Term(planned(sketch.file()), [], sketch)
  for step in steps {
    saved_from = sketch
    sketch = edited(sketch, step.edit_made)
    var from = min(step.from, sketch.last_day())
    while not (sketch.is_open(from) and term.is_open(from)) { from -= 1 }

    made = revision_of(term.plan, sketch.file(), sketch.date(from))
    after = Term(made.plan, term.classes[..from], sketch)
    expect after.days[..from] == term.days[..from]
    expect days_from(from, after.days.size).all(day => after.is_open(day) == sketch.is_open(day))
    expect List.filled_by(after.days.size, day => after.host(day))
      == expected_hosts(sketch, term, from)
    check_gaps(sketch, after, from)
    check_turns(sketch, term, after, from)
    check_sheets(sketch, term, after, from)
    check_packs(after, from)
    check_warnings(saved_from, sketch, term, made, from)
    check_nothing_more_changes(sketch, after, from)
    term = after
  }
}

test "revisions keep the rules" (sketch: Sketch, steps: Steps) {
  set_time_limit(120s)
  check(sketch, steps)
}

// Four weeks from a Monday, with a long weekend that two families share.
fn ordinary_class() -> Sketch {
  jobs = [plain_job(1), plain_job(3, is_big: true), plain_job(7, is_big: true)]
  hosts: List<Host> = [
    Host { free: [], away: [Days { first: 20, more: 1 }] },
    Host { free: [], away: [Days { first: 18, more: 1 }] },
    Host { free: [Days { first: 5, more: 8 }], away: [] },
  ]

  Sketch {
    ..with_long_weekend(friday: 18, last_day: 28, jobs: jobs, hosts: hosts),
    is_excused: [[false, false, false], [true, false, false], [false, false, false]],
  }
}

// In a generated class, few breaks are covered and fewer are shared.
test "revisions of an ordinary class keep the rules" (steps: Steps) {
  set_time_limit(120s)
  check(ordinary_class(), steps)
}

test "the rules are kept whichever day a family cancels, or school closes" {
  set_time_limit(120s)
  for first in 2..=27 {
    days = Days { first, more: 0 }
    for edit_made in [Edit.cancel(0, days), :cancel(1, days), :cancel(2, days), :close(days)] {
      check(ordinary_class(), [Step { edit_made, from: 9 }])
    }
  }
}

test "the rules are kept whichever families lose some or all of their free lines" {
  set_time_limit(120s)
  offers: List<Days> = [Days { first: 5, more: 1 }, Days { first: 26, more: 1 }]
  (a, b, c) = (each(0..=2), each(0..=2), each(0..=2))
  fewer = Edit.change_offers([offers[..a], offers[..b], offers[..c]])
  check(ordinary_class(), [
    Step { edit_made: :change_offers([offers, offers, offers]), from: 24 },
    Step { edit_made: fewer, from: 24 },
    Step { edit_made: fewer, from: 25 },
  ])
}

test "the rules are kept whichever days close before the date, or across it" {
  set_time_limit(120s)
  check(ordinary_class(), [
    Step { edit_made: :close(Days { first: each(10..=25), more: each(0, 3) }), from: 24 },
    Step { edit_made: :change_offers([[], [], []]), from: 28 },
  ])
}
