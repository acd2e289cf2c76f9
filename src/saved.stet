// All that revising needs to know of a plan. It's kept as one file among the pages, so it doesn't
// depend on pages that the teacher may have changed or thrown away.

import json { Json }
import time { Date }
import ./charts
import ./diary { Diary, Letter }
import ./letters
import ./plan { Plan }
import ./stays { Stay }

// A child, with the names of the jobs that they're excused from.
pub data Pupil { name: Text, excused_from: List<Text> }

// Who the turns were shared among, on the days from `since`.
pub data Roster { since: Date, jobs: List<Text>, children: List<Pupil> }

pub data Saved {
  generator: Text,
  diary: Diary,
  roster: Roster,
  hosts_with_free_lines: List<Text> = [],  // An earlier version didn't save these.
} where diary.days.size > 0, "has no days"

pub Saved is Json { is_saved = true }

// The file starts with this, which is how a later run knows that it may replace it.
pub const opening = `{"generator":"pet-calendar",`

fn letter_for(plan: Plan, stay: Stay) -> Letter {
  proved require plan.stays.has(stay)
  claim result.dates.first == plan.class.calendar.date(stay.days.first)
  claim result.page == letters.render(plan, stay).text()

  calendar = plan.class.calendar
  var clashes = List<Date>()
  for day in [stay.days.first - 1, stay.days.last + 1] {
    if stay.host is some(host) and plan.class.families[host].is_away(day) {
      clashes.push(calendar.date(day))
    }
  }

  Letter {
    dates: plan.dates(stay),
    host: plan.host_name(stay),
    clashes,
    page: letters.render(plan, stay).into_text(),
  }
}

fn roster_of(plan: Plan) -> Roster {
  jobs = plan.class.jobs.map(job => job.name)
  children = plan.class.children.map(child => Pupil {
    name: child.name,
    excused_from: child.excused_from.map(job => jobs[job]),
  })

  Roster {
    since: plan.carryover.same_children_since else plan.class.calendar.first,
    jobs,
    children,
  }
}

// The past letters are there as they came, and each stay's letter follows them.
pub spec fn has_letters_of(record: Saved, plan: Plan) -> Bool {
  past = plan.carryover.past.letters
  record.diary.letters.size == past.size + plan.stays.size
    and every at, letter in past { record.diary.letters[at] == letter }
    and every at, stay in plan.stays {
      letter = record.diary.letters[past.size + at]
      letter.dates.first == plan.class.calendar.date(stay.days.first)
        and letter.page == letters.render(plan, stay).text()
    }
}

pub fn Saved.new(plan: Plan) -> Saved {
  // The past: its days and letters are saved as they came.
  claim result.diary.days.size == plan.carryover.past.days.size + plan.class.calendar.is_open.size
  claim every at, day in plan.carryover.past.days { result.diary.days[at] == day }
  claim has_letters_of(result, plan)

  past = plan.carryover.past
  var post = past.letters
  for stay in plan.stays { post.push(letter_for(plan, stay)) }

  Saved {
    generator: "pet-calendar",
    diary: Diary { days: past.days + plan.named_days(), letters: post, charts: charts.list(plan) },
    roster: roster_of(plan),
    hosts_with_free_lines: plan.class.families
      .filter(family => not family.free.is_empty())
      .map(family => family.name),
  }
}

pub fn Saved.encode(self) -> Text { json.encode(self) }

// Returns none if the text is damaged, or is from a later version of the program.
pub fn decode(text: Str) -> Saved? {
  some(json.decode_saved<Saved>(text)) catch _ { none }
}
