// Places one job on the days of a plan.

import ./calendar { most_days }

// A gap of 1 is a daily job, and a gap of 7 is a weekly one.
pub type Gap = Int where 1 <= it <= most_days

// `last_done` is before the plan, and recent enough that the job isn't already late.
pub data Rhythm { gap: Gap, last_done: Int, is_big: Bool } where -gap <= last_done < 0

pub spec fn is_done_within(is_due: [Bool], first: Int, end: Int) -> Bool {
  any day in 0..is_due.size { first <= day < end and is_due[day] }
}

// Since the job was last done, there's never a whole gap's worth of days without it.
pub spec fn keeps_gap(rhythm: Rhythm, is_due: [Bool]) -> Bool {
  every start in rhythm.last_done + 1..is_due.size - rhythm.gap + 1 {
    is_done_within(is_due, start, start + rhythm.gap)
  }
}

spec fn is_closed_within(is_open: [Bool], first: Int, end: Int) -> Bool {
  every day in 0..is_open.size {
    if first <= day < end { not is_open[day] }
  }
}

// The job only falls on a closed day at the end of a whole gap's worth of closed days, where no
// schedule could have done without it.
pub spec fn spares_hosts(gap: Int, is_open: [Bool], is_due: [Bool]) -> Bool {
  is_due.size == is_open.size and every day in 0..is_due.size {
    if is_due[day] and not is_open[day] { is_closed_within(is_open, day + 1 - gap, day + 1) }
  }
}

// The job is never done until its whole gap has gone by.
pub spec fn waits_whole_gap(rhythm: Rhythm, is_due: [Bool]) -> Bool {
  every day, due in is_due {
    if due {
      day >= rhythm.last_done + rhythm.gap and not is_done_within(is_due, day + 1 - rhythm.gap, day)
    }
  }
}

// Whether `day` is the last school day on which a job with this deadline can be done.
fn is_last_chance(is_open: [Bool], day: Size, deadline: Int) -> Bool {
  require day <= deadline

  deadline < is_open.size and is_open[day] and not is_open[day + 1..deadline + 1].has(true)
}

// Pulling a cleaning forward to `next` can put it just after the one on `middle`. This returns a
// day for that one which shares the wait more evenly, so that the cage isn't cleaned twice running.
fn evened_out(is_open: [Bool], previous: Int, middle: Size, next: Int) -> Size {
  require previous < middle < next <= is_open.size
  claim previous < result <= middle
  claim result == middle or (is_open[result] and next - result <= result - previous)

  halfway = max((previous + next).ceil_div(2), 0)
  for day in halfway..middle {
    if is_open[day] { return day }
  }

  middle
}

// Returns whether the job is due, for each day. A job waits its whole gap, unless it's a big
// cleaning that would then fall on a closed day.
pub fn place(rhythm: Rhythm, is_open: [Bool]) -> List<Bool> {
  claim result.size == is_open.size
  claim keeps_gap(rhythm, result)
  claim if rhythm.is_big { spares_hosts(rhythm.gap, is_open, result) }
  claim rhythm.is_big or waits_whole_gap(rhythm, result)

  var is_due = List.filled(is_open.size, false)
  var previous = rhythm.last_done, latest = rhythm.last_done
  for day in 0..is_open.size {
    invariant previous <= latest < day <= latest + rhythm.gap and latest - previous <= rhythm.gap
    invariant if latest < 0 {
      latest == rhythm.last_done
    } else {
      previous < latest and is_due[latest]
    }

    // Like `latest`, `previous` is a day on which the job is done.
    invariant if previous < 0 { previous == rhythm.last_done } else { is_due[previous] }

    // Only `latest` can still move, so the gaps up to `previous` are kept for good.
    invariant every start in rhythm.last_done + 1..previous + 1 {
      is_done_within(is_due, start, min(start + rhythm.gap, previous + 1))
    }

    invariant rhythm.is_big
      or (waits_whole_gap(rhythm, is_due) and not is_done_within(is_due, latest + 1, is_due.size))

    // The last school day before a deadline is never passed over.
    invariant if rhythm.is_big
        and latest + rhythm.gap < is_open.size
        and is_closed_within(is_open, day, latest + rhythm.gap + 1) {
      is_closed_within(is_open, latest + 1, day)
    }

    deadline = latest + rhythm.gap
    is_pulled = rhythm.is_big and day < deadline and is_last_chance(is_open, day, deadline)
    if day < deadline and not is_pulled { continue }

    if is_pulled and latest >= 0 {
      is_due[latest] = false
      latest = evened_out(is_open, previous, latest, day)
      is_due[latest] = true
    }

    is_due[day] = true
    previous = latest
    latest = day
  }

  is_due
}
