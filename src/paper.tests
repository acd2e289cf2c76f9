// Checks the spec's rules from end to end. It writes a class file, and then reads only the words
// on the charts and letters, so it covers the reading and the drawing that the proofs leave out.

import time { Date }
import zone
import ./charts
import ./letters
import ./reading { planned, words_of }

// The plan is from Monday 11 January 2027, which is day 0, to Monday 1 February.
const last_day = 21

type Day = Int where 1 <= it < last_day
type Count = Int where 0 <= it <= 8
type Days { first: Day, more: Count }
type Job { waited: Count, slack: Count, is_big: Bool }

type Sketch {
  closed: List<Days>,
  reserve: Count,
  jobs: [Job; 2],
  is_excused: [[Bool; 2]; 3],
  away: [List<Days>; 2],
}

fn Days.last(self) -> Int { min(@first + @more, last_day - 1) }

fn includes(ranges: [Days], day: Int) -> Bool {
  ranges.any(days => days.first <= day <= days.last())
}

fn Job.gap(self) -> Int { @waited + 1 + @slack }

fn date(day: Int, pattern: Str = "%F") -> Text {
  zone.format(pattern, Date { year: 2027, month: 1, day: 11 }.start_of_day() + 24h * day)
}

fn Sketch.file(self) -> Text {
  var text = "pet: Nibbles\nteacher: Teacher\nreserve: {@reserve} days\n"
  text.add("first day: {date(0)}\nlast day: {date(last_day)}\n")
  for days in @closed {
    text.add("closed: {date(days.first)} to {date(days.last())}\n")
  }

  for at, job in @jobs {
    text.add("job: Job{at}\n gap: {job.gap()} days\n last done: {date(-1 - job.waited)}\n")
    text.add(" big cleaning: {if job.is_big { "yes" } else { "no" }}\n uses: Stuff, 1 g\n")
  }

  for at, excuses in @is_excused {
    text.add("child: Child{at}\n")
    for job, is_excused in excuses {
      if is_excused { text.add(" excused from: Job{job}\n") }
    }
  }

  for at, trips in @away {
    text.add("host: Host{at}\n")
    for days in trips {
      text.add(" away: {date(days.first)} to {date(days.last())}\n")
    }
  }

  text
}

fn cells(row: Str) -> List<Text> { row.split('|').map(cell => "{cell.trim()}") }

// Returns the cell for this day in the row with this label, or "" if that week has no such row.
fn chart_cell(words: Str, day: Int, label: Str) -> Text {
  heading = date(day, "%A %-d %B")
  chart = words.split_text("Who is helping").first_where(chart => chart.contains("| {heading} |"))
    else panic("a school day has no chart")
  rows = chart.lines().map(row => cells(row))
  column = rows.filter_map(row => row.find(heading))[0]
  rows.first_where(row => row[0] == label).map(row => row[column]) else ""
}

test "the printed pages keep the rules" (sketch: Sketch) {
  plan = planned(sketch.file())
  wall = words_of(charts.render(plan))
  post = plan.stays.map(stay => words_of(letters.render(plan, stay)))
  var latest = sketch.jobs.map(job => -1 - job.waited)

  for day in 0..=last_day {
    var is_done = [false, false]
    if day % 7 < 5 and not includes(sketch.closed, day) {
      expect chart_cell(wall, day, "Grown-up in charge") == "Teacher"
      for job in 0..2 {
        cell = chart_cell(wall, day, "Job{job}")
        is_done[job] = cell != ""
        for child, excuses in sketch.is_excused {
          expect not (excuses[job] and cell == "Child{child} O")
          expect excuses[job] or cell != "Teacher O"
        }
      }
    } else {
      label = date(day, "%a %-d %b %Y |")
      [letter] = post.filter(words => words.contains("\n{label}"))
        else panic("a closed day needs one letter")
      hosts = [0, 1].filter(host => letter.contains("Dear Host{host},"))
      expect hosts.is_empty() == letter.contains("UNCOVERED")
      expect hosts.all(host => not includes(sketch.away[host], day))
      row = cells(letter.lines().filter(line => line.starts_with(label))[0])
      is_done = [row[1] == "O", row[2] == "O"]
    }

    for at, job in sketch.jobs {
      if is_done[at] { latest[at] = day }
      expect day - latest[at] < job.gap()
    }
  }

  for letter in post {
    days = letter.lines()
      .map(line => cells(line))
      .filter(row => row.size > 1 and row[0].ends_with(" 2027"))
    for at, job in sketch.jobs {
      needed = days.count(row => row[at + 1] == "O") + (sketch.reserve + job.gap() - 1) / job.gap()
      expect needed == 0 or letter.contains("Stuff Job{at} | {needed} × 1 g |")
    }
  }
}
