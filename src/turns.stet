// Shares the jobs that are done in class among the children. Jobs and children are known by their
// places in the teacher's lists.

pub data Child { name: Text, excused_from: List<Size> = [] }

// One job on one day.
pub data Chore { day: Int, job: Size }

// `child` is none if every child is excused from the job.
pub data Turn { chore: Chore, child: Size? }

// What a saved plan says about turns, when it's revised from day 0.
pub data SavedTurns {
  past: List<Turn> = [],  // Those before day 0, in order, of the children who are still listed.

  // Who had each chore from day 0. It's none if the children or their excuses have changed.
  helpers: Map<Chore, Size>? = none,
}

pub spec fn respects_excuses(children: [Child], turns: [Turn]) -> Bool {
  every turn in turns {
    match turn.child {
      some(child) => child < children.size and not children[child].excused_from.has(turn.chore.job)
      none => every child in children { child.excused_from.has(turn.chore.job) }
    }
  }
}

// The child may do every job that `other` was given.
spec fn can_stand_in(child: Child, other: Int, turns: [Turn]) -> Bool {
  every turn in turns {
    if turn.child is some(chosen) and chosen == other { not child.excused_from.has(turn.chore.job) }
  }
}

spec fn turn_count(turns: [Turn], child: Int) -> Int {
  turns.count(turn => turn.child is some(chosen) and chosen == child)
}

// The most turns that any of the first `children` children has had.
spec fn most_turns(turns: [Turn], children: Int) -> Int {
  claim 0 <= result <= turns.size
  claim every child in 0..children { turn_count(turns, child) <= result }

  if children <= 0 { return 0 }
  max(most_turns(turns, children - 1), turn_count(turns, children - 1))
}

// A child's past turns count, but nobody starts more than one behind the child with most.
spec fn starting_count(past: [Turn], children: Int, child: Int) -> Int {
  max(turn_count(past, child), most_turns(past, children) - 1)
}

// Nobody gets two turns more than a child who could have taken each of their turns.
pub spec fn is_fair(children: [Child], past: [Turn], turns: [Turn]) -> Bool {
  every a in 0..children.size {
    every b in 0..children.size {
      if can_stand_in(children[b], a, turns) {
        starting_count(past, children.size, a) + turn_count(turns, a)
          <= starting_count(past, children.size, b) + turn_count(turns, b) + 1
      }
    }
  }
}

pub spec fn is_as_saved(saved: SavedTurns, turns: [Turn]) -> Bool {
  saved.helpers is some(helpers) and every turn in turns { turn.child == helpers.get(turn.chore) }
}

// What a child has done so far.
type Record {
  turns: Int = 0,
  last_day: Int = Int.min_value(),
  turns_by_job: Map<Size, Int> = Map(),
}

fn Record.add(edit self, chore: Chore) {
  @turns += 1
  @last_day = chore.day
  @turns_by_job.increment(chore.job)
}

fn starting_records(children: Size, past: [Turn]) -> List<Record> {
  claim result.size == children
  claim every at, record in result { record.turns == starting_count(past, children, at) }

  var records = List.filled(children, Record {})
  for done, turn in past {
    invariant every at, record in records { record.turns == turn_count(past[..done], at) }

    if turn.child is some(child) and child < children { records[child].add(turn.chore) }
  }

  var most = 0
  for at, record in records {
    invariant most == most_turns(past, at)

    most = max(most, record.turns)
  }

  records.map(record => Record { ..record, turns: max(record.turns, most - 1) })
}

// Among children with equally few turns, the lowest rank goes next. That's one who has no other job
// today, then one who has done this job least, and then the one who has waited longest.
fn Record.rank(self, chore: Chore) -> (Bool, Int, Int) {
  (@last_day == chore.day, @turns_by_job.get(chore.job) else 0, @last_day)
}

fn next_child(children: [Child], records: [Record], chore: Chore) -> Size? {
  require records.size == children.size
  claim if result is some(chosen) {
    chosen < children.size and not children[chosen].excused_from.has(chore.job)
  }

  claim every at, child in children {
    child.excused_from.has(chore.job)
      or (result is some(chosen) and records[chosen].turns <= records[at].turns)
  }

  var best: Size? = none
  for at, record in records {
    if children[at].excused_from.has(chore.job) { continue }
    if best is some(rival)
        and (records[rival].turns, records[rival].rank(chore))
          <= (record.turns, record.rank(chore)) {
      continue
    }

    best = at
  }

  best
}

fn share_afresh(children: [Child], chores: [Chore], past: [Turn]) -> List<Turn> {
  claim result.size == chores.size and every at, turn in result { turn.chore == chores[at] }
  claim respects_excuses(children, result)
  claim is_fair(children, past, result)

  var turns = List<Turn>(), records = starting_records(children.size, past)
  for chore in chores {
    invariant every at, record in records {
      record.turns == starting_count(past, children.size, at) + turn_count(turns, at)
    }

    child = next_child(children, records, chore)
    turns.push(Turn { chore, child })
    if child is some(chosen) { records[chosen].add(chore) }
  }

  turns
}

fn is_allowed(children: [Child], turn: Turn) -> Bool {
  match turn.child {
    some(child) => child < children.size and not children[child].excused_from.has(turn.chore.job)
    none => children.all(child => child.excused_from.has(turn.chore.job))
  }
}

// Returns the saved turns, unless a chore for the children has come or gone.
fn as_saved(children: [Child], chores: [Chore], helpers: Map<Chore, Size>) -> List<Turn>? {
  turns = chores.map(chore => Turn { chore, child: helpers.get(chore) })
  has_lost_none = turns.count(turn => turn.child is not none) == helpers.size
  if has_lost_none and turns.all(turn => is_allowed(children, turn)) { turns } else { none }
}

// Returns a turn for each chore. The chores have to be in order of their days.
pub fn share(children: [Child], chores: [Chore], saved: SavedTurns = SavedTurns {}) -> List<Turn> {
  claim result.size == chores.size and every at, turn in result { turn.chore == chores[at] }
  claim respects_excuses(children, result)
  claim is_as_saved(saved, result) or is_fair(children, saved.past, result)

  if saved.helpers is some(helpers) and as_saved(children, chores, helpers) is some(kept) {
    return kept
  }

  share_afresh(children, chores, saved.past)
}
