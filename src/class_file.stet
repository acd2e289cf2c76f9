// Turns the teacher's file into a Classroom. example.txt shows every key.

import time { Date }
import ./calendar { Calendar, Span, monday_to_friday }
import ./classroom { Classroom, Job }
import ./hosting { Family }
import ./names { as_seen }
import ./outline { Line, Mistake, Outline, Section }
import ./schedule { Gap, Rhythm }
import ./turns { Child }
import ./values

pub const example: Str = embed "example.txt"

// The keys that have details indented under them.
const headings: List<Text> = ["job", "child", "host"]

const settings: List<Text> = [
  "pet", "teacher", "contact", "first day", "last day", "school days", "closed", "reserve",
  "also pack",
]

fn read_spans(section: Section, key: Str, start: Date) -> List<Span> {
  section.all(key).flat_map(line => values.spans(line, start))
}

fn read_calendar(top: Section) -> Calendar {
  first_line = top.required("first day")
  last_line = top.required("last day")
  first = values.date(first_line)
  last = values.date(last_line)
  week = if top.optional("school days") is some(line) {
    values.weekdays(line)
  } else {
    monday_to_friday
  }

  closed = read_spans(top, "closed", first)

  Calendar(first, last, week, closed) catch problem {
    fail match problem {
      :ends_before_it_starts => last_line.mistake("the last day is before the first day")
      :starts_closed => first_line.mistake("the first day has to be a school day")
      :ends_closed => last_line.mistake(
        "the last day has to be a school day, so that the hamster is back in class"
      )
    }
  }
}

fn read_flag(details: Section, key: Str) -> Bool {
  details.optional(key) is some(line) and values.yes_or_no(line)
}

fn read_rhythm(details: Section, start: Date) -> Rhythm {
  gap_line = details.required("gap")
  gap = Gap.of(values.days(gap_line)) else fail gap_line.mistake("a gap has to be at least 1 day")
  is_big = read_flag(details, "big cleaning")

  // If nobody knows when the job was last done, it can't wait.
  line = details.optional("last done") else return Rhythm { gap, last_done: -gap, is_big }
  last_done = time.days_between(start, values.date(line))
  if last_done >= 0 {
    fail line.mistake("\"last done:\" has to be before the first day")
  }

  if last_done < -gap {
    fail line.mistake(
      "this job would be late by the first day. Do it sooner, or remove this line to put it on the first day"
    )
  }

  Rhythm { gap, last_done, is_big }
}

fn read_job(name: Str, details: Section, start: Date) -> Job {
  details.allow(["gap", "picture", "big cleaning", "adults only", "last done", "uses", "how"])
  Job {
    name,
    picture: details.optional("picture").map(line => values.picture(line)) else :hamster,
    rhythm: read_rhythm(details, start),
    is_for_adults: read_flag(details, "adults only"),
    supplies: details.all("uses").map(line => values.supply(line)),
    instructions: details.values("how"),
  }
}

fn read_child(name: Str, details: Section, jobs: [Job]) -> Child {
  details.allow(["excused from"])
  var excused_from = List<Size>()
  for line in details.lines {
    key = as_seen(line.value)
    if key == "all jobs" {
      for job in 0..jobs.size { excused_from.push(job) }
    } else {
      job = jobs.find_where(job => as_seen(job.name) == key) else fail line.mistake(
        "there's no job called \"{line.value}\". Name one job on each line, or write \"all jobs\""
      )
      excused_from.push(job)
    }
  }

  Child { name, excused_from }
}

fn read_family(name: Str, details: Section, start: Date) -> Family {
  details.allow(["contact", "free", "away"])
  Family {
    name,
    contact: details.optional("contact").map(line => line.value),
    free: read_spans(details, "free", start),
    away: read_spans(details, "away", start),
  }
}

// Two with one name couldn't be told apart on a chart, in an excuse or in a letter.
fn with_distinct_names(top: Section, key: Str) -> List<Line> {
  lines = top.all(key)
  var names = Set<Text>()
  for line in lines {
    if not names.add(as_seen(line.value)) {
      fail line.mistake("there's already a {key} called \"{line.value}\"")
    }
  }

  lines
}

pub fn read(file: Outline) -> Classroom {
  file.refuse_leftovers(headings)
  top = file.top
  top.allow(settings + headings)
  for line in top.lines {
    if not headings.has(line.key) { file.under(line).allow([]) }
  }

  days = read_calendar(top)
  jobs =
    with_distinct_names(top, "job").map(line => read_job(line.value, file.under(line), days.first))
  if jobs.is_empty() {
    fail Mistake { line: none, message: "there's no \"job:\" line" }
  }

  Classroom {
    pet: top.required("pet").value,
    teacher: top.required("teacher").value,
    contacts: top.values("contact"),
    reserve: values.days(top.required("reserve")),
    equipment: top.values("also pack"),
    children: with_distinct_names(top, "child")
      .map(line => read_child(line.value, file.under(line), jobs)),
    families: with_distinct_names(top, "host")
      .map(line => read_family(line.value, file.under(line), days.first)),
    calendar: days,
    jobs,
  }
}

// Returns a warning for each line with dates that miss the plan altogether. They may be for another
// term, but a holiday with the wrong year would leave the hamster in an empty school.
pub fn stray_dates(file: Outline, days: Calendar) -> List<Mistake> {
  var lines = file.top.all("closed")
  for host in file.top.all("host") {
    lines.append(file.under(host).lines.filter(line => line.key == "free" or line.key == "away"))
  }

  var warnings = List<Mistake>()
  for line in lines {
    if values.spans(line, days.first).any(span => span.last < 0 or span.first >= days.size()) {
      warnings.push(line.mistake("warning: a date here is outside the plan. Check its year"))
    }
  }

  warnings
}
