// Revises a saved plan from a date. The days before it are carried over as they are, and the rest
// is a plan of its own whose day 0 is that date, so all of Plan's rules hold for it.

import time { Date }
import ./calendar { Span }
import ./classroom { Classroom, Job }
import ./diary { Day, Diary }
import ./hosting { Family, Keeper }
import ./names { as_seen, places }
import ./plan { Carryover, Plan }
import ./saved { Roster, Saved }
import ./schedule { Rhythm }
import ./turns { Chore, Turn }

// The changes to the class file that the teacher is warned of, because the revised plan doesn't
// show them. A new plan has none.
pub data Notices {
  now_closed: List<Int> = [],        // The school days before day 0 on which school is now closed.
  lost_free_lines: List<Text> = [],  // The hosts who had a `free` line, and now have none.
}

pub data Revision { plan: Plan, notices: Notices }

pub type Refusal = first_day_changed | no_school_in_class_file | no_school_in_saved_plan

fn is_due(job: Job, day: Day) -> Bool {
  claim result == any task in day.tasks { as_seen(task.job) == as_seen(job.name) }

  key = as_seen(job.name)
  day.tasks.any(task => as_seen(task.job) == key)
}

// Returns the last day of `past` on which the job was due, or else its `last done`.
fn last_due(job: Job, past: [Day]) -> Int {
  claim result < past.size
  claim if result < 0 { result == job.rhythm.last_done } else { is_due(job, past[result]) }
  claim every at, day in past { at <= result or not is_due(job, day) }

  past.find_last_where(day => is_due(job, day)) else job.rhythm.last_done
}

// Returns the job's rhythm from the day after `past`. If it's late by then, it's due on that day.
fn resumed(job: Job, past: [Day]) -> Rhythm {
  last_done = last_due(job, past) - past.size
  Rhythm { ..job.rhythm, last_done: max(last_done, -job.rhythm.gap) }
}

spec fn is_counted_from(moved: [Span], spans: [Span], start: Int) -> Bool {
  moved.size == spans.size and every at, span in spans {
    moved[at].first + start == span.first and moved[at].last + start == span.last
  }
}

fn counted_from(spans: [Span], start: Size) -> List<Span> {
  spans.map(span => Span { first: span.first - start, last: span.last - start })
}

// Returns the class for the days after `past`, with its days counted from the first of those.
fn rest_of_term(class: Classroom, past: [Day]) -> Classroom {
  require past.size < class.calendar.is_open.size and class.calendar.is_open[past.size]

  Classroom {
    ..class,
    calendar: class.calendar.starting_on(past.size),
    jobs: class.jobs.map(job => Job { ..job, rhythm: resumed(job, past) }),
    families: class.families.map(family => Family {
      ..family,
      free: counted_from(family.free, past.size),
      away: counted_from(family.away, past.size),
    }),
  }
}

fn keeper_on(day: Day, hosts: Map<Text, Size>) -> Keeper {
  match day.adult {
    :teacher(_) => :teacher
    :host(name) => if hosts.get(as_seen(name)) is some(host) { :host(host) } else { :nobody }
    :nobody => :nobody
  }
}

fn saved_hosts(class: Classroom, diary: Diary, start: Size) -> hosting.SavedHosts {
  require start < diary.days.size

  hosts = places(class.families.map(family => family.name))
  from = diary.days[start].date
  var clashes = Set<(Size, Int)>()
  for letter in diary.letters {
    if letter.dates.first < from { continue }
    name = letter.host else continue
    host = hosts.get(as_seen(name)) else continue
    for date in letter.clashes { clashes.add((host, time.days_between(from, date))) }
  }

  keepers = diary.days.map(day => keeper_on(day, hosts))
  hosting.SavedHosts { past: keepers[..start], keepers: keepers[start..], clashes }
}

// Whether the class has the roster's children, with the same excuses from the jobs that both have.
fn has_same_children(class: Classroom, roster: Roster) -> Bool {
  jobs = places(class.jobs.map(job => job.name))
  children = places(class.children.map(child => child.name))
  in_both = Set.of(roster.jobs.filter_map(job => jobs.get(as_seen(job))))
  roster.children.size == class.children.size and roster.children.all(pupil => {
    child = children.get(as_seen(pupil.name)) else return false
    before = Set.of(pupil.excused_from.filter_map(job => jobs.get(as_seen(job))))
    before == Set.of(class.children[child].excused_from).intersection(in_both)
  })
}

// Returns the turns of the children who are still listed, counting days from `start`. A job that
// has gone is given the place after the last one in the list.
fn turns_on(class: Classroom, days: [Day], start: Size) -> List<Turn> {
  jobs = places(class.jobs.map(job => job.name))
  children = places(class.children.map(child => child.name))
  var found = List<Turn>()
  for at, day in days {
    for task in day.tasks {
      name = task.child else continue
      child = children.get(as_seen(name)) else continue
      job = jobs.get(as_seen(task.job)) else class.jobs.size
      found.push(Turn { chore: Chore { day: at - start, job }, child })
    }
  }

  found
}

fn saved_turns(class: Classroom, days: [Day], start: Size, may_keep: Bool) -> turns.SavedTurns {
  var past = List<Turn>(), helpers = Map<Chore, Size>()
  for turn in turns_on(class, days, start) {
    if turn.chore.day < 0 {
      past.push(turn)
    } else if turn.child is some(child) {
      helpers[turn.chore] = child
    }
  }

  turns.SavedTurns { past, helpers: if may_keep { helpers } else { none } }
}

// `class` is for the whole term, and `past` has the saved days before day 0.
fn now_closed(class: Classroom, past: [Day]) -> List<Int> {
  require past.size <= class.calendar.is_open.size
  claim every day in result { -past.size <= day < 0 }
  claim every at, day in past {
    result.has(at - past.size) == (day.adult is :teacher(_) and not class.calendar.is_open[at])
  }

  var found = List<Int>()
  for at, day in past {
    if day.adult is :teacher(_) and not class.calendar.is_open[at] { found.push(at - past.size) }
  }

  found
}

fn lost_free_lines(class: Classroom, saved: Saved) -> List<Text> {
  had_one = places(saved.hosts_with_free_lines)
  class.families
    .filter(family => family.free.is_empty() and had_one.has(as_seen(family.name)))
    .map(family => family.name)
}

pub fn revise(class: Classroom, saved: Saved, from: Date) -> Revision {
  spec offset = time.days_between(class.calendar.first, from)

  // It's only refused if the first day has changed, or the date isn't a school day in both plans.
  claim succeeds
    == (class.calendar.first == saved.diary.days[0].date
      and 0 <= offset < min(class.calendar.is_open.size, saved.diary.days.size)
      and class.calendar.is_open[offset]
      and saved.diary.days[offset].adult is :teacher(_))

  // The past: it comes from the saved plan alone, and only the days from the date are planned.
  claim if succeeds {
    result.plan.carryover.past.days == saved.diary.days.filter(day => day.date < from)
      and result.plan.carryover.past.letters
        == saved.diary.letters.filter(letter => letter.dates.first < from)
      and result.plan.carryover.past.charts
        == saved.diary.charts.filter(chart => chart.dates().first < from)
      and result.plan.class.calendar.first == from
      and result.plan.class.calendar.is_open == class.calendar.is_open[offset..]
  }

  // Gaps: a job's first deadline is one gap after it was last due, or the date itself if that has
  // gone by.
  claim if succeeds {
    result.plan.class.jobs.size == class.jobs.size and every at, job in class.jobs {
      rhythm = result.plan.class.jobs[at].rhythm
      rhythm.gap == job.rhythm.gap
        and rhythm.is_big == job.rhythm.is_big
        and offset + rhythm.last_done + rhythm.gap
          == max(last_due(job, saved.diary.days[..offset]) + job.rhythm.gap, offset)
    }
  }

  // The excuses, the reserve and each family's dates are those of the class file.
  claim if succeeds {
    result.plan.class.children == class.children
      and result.plan.class.reserve == class.reserve
      and result.plan.class.families.size == class.families.size
      and every at, family in class.families {
        is_counted_from(result.plan.class.families[at].free, family.free, offset)
          and is_counted_from(result.plan.class.families[at].away, family.away, offset)
      }
  }

  // Newly closed days: each past day that's left to the teacher although school is now closed is
  // noted, and no other.
  claim if succeeds {
    result.notices.now_closed.all(day => -offset <= day < 0) and every day in 0..offset {
      result.notices.now_closed.has(day - offset)
        == (saved.diary.days[day].adult is :teacher(_) and not class.calendar.is_open[day])
    }
  }

  days = saved.diary.days
  if class.calendar.first != days[0].date { fail Refusal.first_day_changed }

  start = time.days_between(class.calendar.first, from)
  if class.calendar.is_open.get(start) != true { fail Refusal.no_school_in_class_file }
  if days.get(start)?.adult is not some(:teacher(_)) { fail Refusal.no_school_in_saved_plan }

  // Before `since`, the saved turns were shared among other children than the roster's.
  may_keep_turns = saved.roster.since <= from and has_same_children(class, saved.roster)
  plan = Plan.resume(rest_of_term(class, days[..start]), Carryover {
    past: saved.diary.before(from),
    hosts: saved_hosts(class, saved.diary, start),
    turns: saved_turns(class, days, start, may_keep_turns),
    same_children_since: if may_keep_turns { saved.roster.since } else { none },
  })

  Revision {
    plan,
    notices: Notices {
      now_closed: now_closed(class, days[..start]),
      lost_free_lines: lost_free_lines(class, saved),
    },
  }
}
