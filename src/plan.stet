// Puts the parts of a plan together. The charts, letters and packs are all read from a Plan.
//
// Each claim on Plan starts with the name of the rule in NOTES.md that it keeps. The other rules
// are claimed where their work is done:
// - Packs, in packs.stet
// - Handovers, in handovers.stet
// - Away days, in summary.stet
// - The past, in revision.stet, saved.stet, charts.stet and main.stet
// - Newly closed days, in revision.stet and summary.stet
// - What changed, in changes.stet
// The rule on comments has no claim, and is tested in class_file.tests.

import time { Date }
import ./calendar { Dates }
import ./classroom { Classroom, Job }
import ./diary { Adult, Diary, Task }
import ./hosting { Keeper }
import ./schedule
import ./stays { Stay }
import ./turns { Chore, Turn }

// What a revised plan takes from the saved one. Its day 0 is the date that it's revised from.
pub data Carryover {
  past: Diary = Diary { days: [], letters: [], charts: [] },
  hosts: hosting.SavedHosts = hosting.SavedHosts {},
  turns: turns.SavedTurns = turns.SavedTurns {},
  same_children_since: Date? = none,  // It's none if they or their excuses are new on day 0.
}

pub type Plan {
  pub readonly class: Classroom,
  pub readonly carryover: Carryover,
  pub readonly is_due: List<List<Bool>>,  // By job, and then by day.
  pub readonly turns: List<Turn>,
  pub readonly keepers: List<Keeper>,  // By day.
  pub readonly stays: List<Stay>,
}
  // Gaps: no job waits too long, and a big cleaning only goes to a host if it has to.
  claim is_scheduled(@class.jobs, @class.calendar.is_open, @is_due)

  // Turns: none goes to an excused child, or to the teacher if a child may do it.
  claim turns.respects_excuses(@class.children, @turns)

  // Turns: each is for a job that's due in class, and isn't for adults.
  claim every turn in @turns {
    is_for_a_child(@class.jobs, @class.calendar.is_open, @is_due, turn.chore.day, turn.chore.job)
  }

  // Turns: every such job has one.
  claim every job in 0..@class.jobs.size {
    every day in 0..@class.calendar.is_open.size {
      if is_for_a_child(@class.jobs, @class.calendar.is_open, @is_due, day, job) {
        any turn in @turns { turn.chore.day == day and turn.chore.job == job }
      }
    }
  }

  // Turns: no job has two on one day, and they're in date order.
  claim every later, turn in @turns {
    every earlier in 0..later { may_precede(@turns[earlier].chore, turn.chore) }
  }

  // Fairness: the turns are shared evenly, unless a revision left them all as they were saved.
  claim turns.is_as_saved(@carryover.turns, @turns)
    or turns.is_fair(@class.children, @carryover.turns.past, @turns)

  // Adults: the teacher has the school days, and any other day has a host who offered it, or is
  // uncovered.
  claim hosting.is_arranged(@class.families, @class.calendar.is_open, @keepers)

  // Adults: a break is never covered in part.
  claim hosting.strands_no_host(@keepers)

  // Adults: a break is only uncovered if no family is free on one of its days.
  claim hosting.covers_all_it_can(@class.families, @keepers)

  // Stays: each is a whole run of days with one host, or with none.
  claim every stay in @stays { stays.is_whole(stay, @keepers) }

  // Stays: every closed day is in one.
  claim every day, is_open in @class.calendar.is_open { is_open or stays.is_in_a_stay(@stays, day) }

  // Stays: no day is in two, and they're in date order.
  claim stays.is_in_order(@stays)

  // Clashes: no other family could take a stay with fewer, unless a revision kept its break.
  claim every stay in @stays {
    if stay.host is some(host) {
      hosting.has_fewest_clashes(@class.families, host, stay.days.first, stay.days.last)
        or hosting.is_kept(
          @class.families, @class.calendar.is_open, @carryover.hosts, stay.days.first,
        )
    }
  }

  // Kept breaks: one that still works has its saved hosts.
  claim hosting.keeps_what_works(
    @class.families, @class.calendar.is_open, @carryover.hosts, @keepers,
  )

spec fn is_scheduled(jobs: [Job], is_open: [Bool], is_due: [List<Bool>]) -> Bool {
  is_due.size == jobs.size and every at, job in jobs {
    is_due[at].size == is_open.size
      and schedule.keeps_gap(job.rhythm, is_due[at])
      and (not job.rhythm.is_big or schedule.spares_hosts(job.rhythm.gap, is_open, is_due[at]))
      and (job.rhythm.is_big or schedule.waits_whole_gap(job.rhythm, is_due[at]))
  }
}

// A child is only given a job that's due, on a school day, and isn't kept for adults.
spec fn is_for_a_child(
  jobs: [Job],
  is_open: [Bool],
  is_due: [List<Bool>],
  day: Int,
  job: Int,
) -> Bool {
  0 <= job < jobs.size
    and job < is_due.size
    and 0 <= day < is_open.size
    and day < is_due[job].size
    and is_open[day]
    and is_due[job][day]
    and not jobs[job].is_for_adults
}

// Chores go in order of their days, and none comes twice.
spec fn may_precede(earlier: Chore, later: Chore) -> Bool {
  earlier.day < later.day or (earlier.day == later.day and earlier.job != later.job)
}

spec fn is_in_order(chores: [Chore]) -> Bool {
  every later, chore in chores {
    every earlier in 0..later { may_precede(chores[earlier], chore) }
  }
}

spec fn lists(chores: [Chore], day: Int, job: Int) -> Bool {
  any chore in chores { chore.day == day and chore.job == job }
}

spec fn lists_day(class: Classroom, is_due: [List<Bool>], chores: [Chore], day: Int) -> Bool {
  every job in 0..class.jobs.size {
    if is_for_a_child(class.jobs, class.calendar.is_open, is_due, day, job) {
      lists(chores, day, job)
    }
  }
}

// Returns the jobs that aren't for adults. Those that the fewest children may do come first, so
// that each day they're given out while there's most choice of child.
fn childrens_jobs(class: Classroom) -> List<Size> {
  claim every job in result { job < class.jobs.size and not class.jobs[job].is_for_adults }
  claim every at, job in class.jobs { job.is_for_adults or result.has(at) }
  claim every later, job in result {
    every earlier in 0..later { result[earlier] != job }
  }

  var jobs = List<Size>()
  for at, job in class.jobs {
    if not job.is_for_adults { jobs.push(at) }
  }

  jobs.sorted_by(job => -class.children.count(child => child.excused_from.has(job)))
}

fn chores_for_children(class: Classroom, is_due: [List<Bool>]) -> List<Chore> {
  claim every chore in result {
    is_for_a_child(class.jobs, class.calendar.is_open, is_due, chore.day, chore.job)
  }

  claim every day in 0..class.calendar.is_open.size { lists_day(class, is_due, result, day) }
  claim is_in_order(result)

  jobs = childrens_jobs(class)
  var chores = List<Chore>()
  for day, is_open in class.calendar.is_open {
    invariant is_in_order(chores) and every chore in chores { chore.day < day }
    invariant every done in 0..day { lists_day(class, is_due, chores, done) }

    if not is_open { continue }
    for at, job in jobs {
      invariant is_in_order(chores)
      invariant every chore in chores {
        chore.day < day or (chore.day == day and any done in 0..at { jobs[done] == chore.job })
      }

      invariant every done in 0..day { lists_day(class, is_due, chores, done) }
      invariant every done in 0..at {
        if is_due[jobs[done]][day] { lists(chores, day, jobs[done]) }
      }

      if is_due[job][day] { chores.push(Chore { day, job }) }
    }
  }

  chores
}

pub fn Plan.new(take class: Classroom) -> Plan {
  claim identical(result.class, old class)
  claim never panics
  claim terminates

  // Fairness and Clashes: a plan that starts afresh keeps nothing, so they have no exception.
  claim turns.is_fair(result.class.children, [], result.turns)
  claim every stay in result.stays {
    if stay.host is some(host) {
      hosting.has_fewest_clashes(result.class.families, host, stay.days.first, stay.days.last)
    }
  }

  Plan.resume(class, Carryover {})
}

pub fn Plan.resume(take class: Classroom, take carryover: Carryover) -> Plan {
  claim identical(result.class, old class) and identical(result.carryover, old carryover)
  claim never panics
  claim terminates

  is_open = class.calendar.is_open
  var is_due = List<List<Bool>>()
  for job in class.jobs { is_due.push(schedule.place(job.rhythm, is_open)) }

  shared_out = turns.share(class.children, chores_for_children(class, is_due), carryover.turns)
  keepers = hosting.arrange(class.families, is_open, carryover.hosts)
  grouped = stays.group(keepers)
  Plan { class, carryover, is_due, turns: shared_out, keepers, stays: grouped }
}

// Returns the child to name on the charts for each chore. The teacher does those that are left out.
pub fn Plan.helpers(self) -> Map<Chore, Size> {
  claim every turn in @turns { result.get(turn.chore) == turn.child }

  claim every chore, child in result {
    is_for_a_child(@class.jobs, @class.calendar.is_open, @is_due, chore.day, chore.job)
      and child < @class.children.size
      and not @class.children[child].excused_from.has(chore.job)
  }

  var helpers = Map<Chore, Size>()
  for turn in @turns {
    if turn.child is some(child) { helpers[turn.chore] = child }
  }

  helpers
}

fn Plan.adult(self, day: Size) -> Adult {
  require day < @class.calendar.is_open.size

  match @keepers[day] {
    :teacher => :teacher(@class.teacher)
    :host(host) => :host(@class.families[host].name)
    :nobody => :nobody
  }
}

fn Plan.tasks(self, helpers: Map<Chore, Size>, day: Size) -> List<Task> {
  // Each job that's due is there by name, with the name of the child whose turn it is.
  claim every at, job in @class.jobs {
    if @is_due[at][day] {
      any task in result {
        task.job == job.name and match helpers.get(Chore { day, job: at }) {
          some(child) => child < @class.children.size and task.child == @class.children[child].name
          none => task.child is none
        }
      }
    }
  }

  var tasks = List<Task>()
  for at, job in @class.jobs {
    if not @is_due[at][day] { continue }
    child = helpers.get(Chore { day, job: at }).map(child => @class.children[child].name)
    tasks.push(Task { job: job.name, child })
  }

  tasks
}

pub fn Plan.named_days(self) -> List<diary.Day> {
  helpers = @helpers()
  List.filled_by(@class.calendar.size(), day => diary.Day {
    date: @class.calendar.date(day),
    adult: @adult(day),
    tasks: @tasks(helpers, day),
  })
}

pub fn Plan.dates(self, stay: Stay) -> Dates { @class.calendar.dates(stay.days) }

pub fn Plan.host_name(self, stay: Stay) -> Text? {
  stay.host.map(host => @class.families[host].name)
}

pub fn Plan.is_covered(self) -> Bool {
  claim result
    == every day, is_open in @class.calendar.is_open { is_open or @keepers[day] is :host(_) }

  not @keepers.has(:nobody)
}

// By the end of `day`, the job was most recently done on `done`.
pub spec fn was_last_done(plan: Plan, job: Int, day: Int, done: Int) -> Bool {
  0 <= job < plan.class.jobs.size
    and done <= day < plan.class.calendar.is_open.size
    and (if done < 0 {
      done == plan.class.jobs[job].rhythm.last_done
    } else {
      plan.is_due[job][done]
    })
    and not schedule.is_done_within(plan.is_due[job], done + 1, day + 1)
}

// Returns the last day on which a job can next be done, if the plan is only followed up to `day`.
pub fn Plan.next_deadline(self, job: Size, day: Int) -> Int {
  require job < @class.jobs.size and 0 <= day < @class.calendar.is_open.size
  claim was_last_done(self, job, day, result - @class.jobs[job].rhythm.gap)

  // A host is never given a date that has already gone by.
  claim result > day

  rhythm = @class.jobs[job].rhythm
  latest = @is_due[job][..day + 1].find_last_where(due => due) else rhythm.last_done
  latest + rhythm.gap
}
