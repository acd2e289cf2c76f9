// Shares the jobs that are done in class among the children. Jobs and children are known by their
// places in the teacher's lists.

pub data Child { name: Text, excused_from: List<Size> = [] }

// One job on one day.
pub data Chore { day: Int, job: Size }

// `child` is none if every child is excused from the job.
pub data Turn { chore: Chore, child: Size? }

pub spec fn respects_excuses(children: [Child], turns: [Turn]) -> Bool {
  every turn in turns {
    match turn.child {
      some(child) => child < children.size and not children[child].excused_from.has(turn.chore.job)
      none => every child in children { child.excused_from.has(turn.chore.job) }
    }
  }
}

// The child may do every job that `other` was given.
spec fn can_stand_in(child: Child, other: Int, turns: [Turn]) -> Bool {
  every turn in turns {
    if turn.child is some(chosen) and chosen == other { not child.excused_from.has(turn.chore.job) }
  }
}

spec fn turn_count(turns: [Turn], child: Int) -> Int {
  turns.count(turn => turn.child is some(chosen) and chosen == child)
}

// Nobody gets two turns more than a child who could have taken each of their turns.
pub spec fn is_fair(children: [Child], turns: [Turn]) -> Bool {
  every a in 0..children.size {
    every b in 0..children.size {
      if can_stand_in(children[b], a, turns) { turn_count(turns, a) <= turn_count(turns, b) + 1 }
    }
  }
}

// What a child has done so far.
type Record { turns: Int = 0, last_day: Int = -1, turns_by_job: Map<Size, Int> = Map() }

// Among children with equally few turns, the lowest rank goes next. That's one who has no other job
// today, then one who has done this job least, and then the one who has waited longest.
fn Record.rank(self, chore: Chore) -> (Bool, Int, Int) {
  (@last_day == chore.day, @turns_by_job.get(chore.job) else 0, @last_day)
}

fn next_child(children: [Child], records: [Record], chore: Chore) -> Size? {
  require records.size == children.size
  claim if result is some(chosen) {
    chosen < children.size and not children[chosen].excused_from.has(chore.job)
  }

  claim every at, child in children {
    child.excused_from.has(chore.job)
      or (result is some(chosen) and records[chosen].turns <= records[at].turns)
  }

  var best: Size? = none
  for at, record in records {
    if children[at].excused_from.has(chore.job) { continue }
    if best is some(rival)
        and (records[rival].turns, records[rival].rank(chore))
          <= (record.turns, record.rank(chore)) {
      continue
    }

    best = at
  }

  best
}

// Returns a turn for each chore. The chores have to be in order of their days.
pub fn share(children: [Child], chores: [Chore]) -> List<Turn> {
  claim result.size == chores.size and every at, turn in result { turn.chore == chores[at] }
  claim respects_excuses(children, result)
  claim is_fair(children, result)

  var turns = List<Turn>(), records = List.filled(children.size, Record {})
  for chore in chores {
    invariant every at, record in records { record.turns == turn_count(turns, at) }

    child = next_child(children, records, chore)
    turns.push(Turn { chore, child })
    if child is some(chosen) {
      edit record = records[chosen]
      record.turns += 1
      record.last_day = chore.day
      record.turns_by_job.increment(chore.job)
    }
  }

  turns
}
