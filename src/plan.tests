import time { Date }
import ./calendar { Calendar, Span, monday_to_friday }
import ./classroom { Supply }
import ./hosting { Family }
import ./packs
import ./schedule { Rhythm }
import ./turns { Child }

type InnerDay = Int where 1 <= it <= 27  // Neither the first day nor the last.
type Length = Int where 0 <= it <= 9
type JobNumber = Int where 0 <= it <= 3
type Absence { first: InnerDay, more: Length }
type BareJob { slack: Length, waited: Length, is_big: Bool, is_for_adults: Bool }

// A class for the four weeks and a day from Monday 11 January 2027. It needs no class file, so
// unlike a Sketch it can have any number of jobs, children and hosts.
type BareClass {
  closed: List<Absence>,
  reserve: Length,
  jobs: List<BareJob>,
  excuses: List<List<JobNumber>>,
  away: List<List<Absence>>,
}

fn Absence.span(self) -> Span { Span { first: @first, last: min(@first + @more, 27) } }

fn BareClass.classroom(self) -> Classroom {
  first = Date { year: 2027, month: 1, day: 11 }
  last = Date { year: 2027, month: 2, day: 8 }
  Classroom {
    pet: "Biscuit",
    teacher: "Ms Rivera",
    calendar: Calendar(first, last, monday_to_friday, @closed.map(days => days.span())),
    reserve: @reserve,
    jobs: @jobs.map(job => Job {
      name: "Feed",
      rhythm: Rhythm {
        gap: job.waited + job.slack + 1,
        last_done: -1 - job.waited,
        is_big: job.is_big,
      },
      is_for_adults: job.is_for_adults,
      supplies: [Supply { name: "seeds", amount: 10 }],
    }),
    children: @excuses.map(jobs => Child { name: "Ada", excused_from: jobs.map(job => Size(job)) }),
    families: @away.map(trips => Family { name: "Kim", away: trips.map(days => days.span()) }),
  }
}

test "every job in class that isn't for adults has exactly one turn" (bare: BareClass) {
  plan = Plan(bare.classroom())
  for job, days in plan.is_due {
    for day, is_due in days {
      needs_child = is_due and plan.class.calendar.is_open[day] and not bare.jobs[job].is_for_adults
      expect plan.turns.count(turn => turn.chore == Chore { day, job })
        == if needs_child { 1 } else { 0 }
    }
  }
}

test "a host who keeps the hamster through the reserve never runs out" (bare: BareClass) {
  plan = Plan(bare.classroom())
  for stay in plan.stays {
    pack = packs.contents(plan, stay)
    expect pack.size == bare.jobs.size
    for item in pack {
      rhythm = plan.class.jobs[item.job].rhythm
      var left = item.portions.total(), latest = rhythm.last_done
      for day in 0..=stay.days.last + bare.reserve {
        is_done = if day <= stay.days.last {
          plan.is_due[item.job][day]
        } else {
          day - latest == rhythm.gap
        }

        if is_done { latest = day }
        if is_done and day >= stay.days.first { left -= 1 }
      }

      expect 0 <= left <= 1

      // Nothing is carried home and back unopened.
      expect item.portions.total() == 0 or left < item.portions.total()
    }
  }
}

test "a child isn't given a second job because the excused child's was taken first" {
  daily = BareJob { slack: 0, waited: 0, is_big: false, is_for_adults: false }
  bare = BareClass { closed: [], reserve: 0, jobs: [daily, daily], excuses: [[], [1]], away: [] }

  // The second child may only do job 0, so job 1 has to be the first child's only job each day.
  for turn in Plan(bare.classroom()).turns {
    expect turn.child == if turn.chore.job == 0 { 1 } else { 0 }
  }
}
