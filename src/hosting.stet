// Names the adult who has the hamster on each day. A break is a run of closed days. A revision
// "keeps" a break by giving it its saved hosts, which it does if the break "still works".

import ./calendar { Span }

// A family that lists no free days is free on all of them, apart from those when it's away.
pub data Family { name: Text, contact: Text? = none, free: List<Span> = [], away: List<Span> = [] }

// A host is known by its place in the list of families.
pub type Keeper = teacher | host(Size) | nobody

// What a saved plan says about hosts, when it's revised from day 0. A host who is no longer listed
// is `nobody` here.
pub data SavedHosts {
  past: List<Keeper> = [],            // For the days before day 0.
  keepers: List<Keeper> = [],         // From day 0 to the saved plan's last day.
  clashes: Set<(Size, Int)> = Set(),  // Each host, and a day beside their stay when they were away.
}

pub spec fn has_offered(family: Family, day: Int) -> Bool {
  (family.free.size == 0 or any span in family.free { span.first <= day <= span.last })
    and every span in family.away { day < span.first or day > span.last }
}

// The teacher has the school days and no others, and a host only has days that it offered.
pub spec fn is_arranged(families: [Family], is_open: [Bool], keepers: [Keeper]) -> Bool {
  keepers.size == is_open.size and every day, keeper in keepers {
    match keeper {
      :teacher => is_open[day]
      :host(host) => not is_open[day] and host < families.size and has_offered(families[host], day)
      :nobody => not is_open[day]
    }
  }
}

// No host is left with the hamster and nobody to hand it to, or has to get it from nobody.
pub spec fn strands_no_host(keepers: [Keeper]) -> Bool {
  every day in 1..keepers.size {
    keepers[day - 1] is :teacher
      or keepers[day] is :teacher
      or (keepers[day - 1] is :nobody) == (keepers[day] is :nobody)
  }
}

spec fn has_an_offer(families: [Family], day: Int) -> Bool {
  any family in families { has_offered(family, day) }
}

// A day is only uncovered if there's a day in the same break when no family is free.
pub spec fn covers_all_it_can(families: [Family], keepers: [Keeper]) -> Bool {
  every day, keeper in keepers {
    if keeper is :nobody {
      any other in 0..keepers.size {
        not has_an_offer(families, other)
          and every between in min(day, other)..max(day, other) + 1 { keepers[between] is :nobody }
      }
    }
  }
}

spec fn has_offered_all(family: Family, first: Int, last: Int) -> Bool {
  every day in first..last + 1 { has_offered(family, day) }
}

spec fn days_away_beside(family: Family, first: Int, last: Int) -> Int {
  (if any span in family.away { span.first <= first - 1 <= span.last } { 1 } else { 0 })
    + (if any span in family.away { span.first <= last + 1 <= span.last } { 1 } else { 0 })
}

// No family that offered all of these days is away on fewer of the two beside them.
pub spec fn has_fewest_clashes(families: [Family], host: Int, first: Int, last: Int) -> Bool {
  0 <= host < families.size and every other in families {
    if has_offered_all(other, first, last) {
      days_away_beside(families[host], first, last) <= days_away_beside(other, first, last)
    }
  }
}

// One keeper has the days from `first` to `last`, and neither of the days beside them.
pub spec fn is_run(keepers: [Keeper], first: Int, last: Int) -> Bool {
  0 <= first <= last < keepers.size
    and every day in first..last + 1 { keepers[day] == keepers[first] }
    and (first == 0 or keepers[first - 1] != keepers[first])
    and (last + 1 == keepers.size or keepers[last + 1] != keepers[first])
}

// Each run of days with a host has one with the fewest clashes. The keepers start on day `start`.
spec fn avoids_clashes(families: [Family], keepers: [Keeper], start: Int) -> Bool {
  every first in 0..keepers.size {
    every last in first..keepers.size {
      if is_run(keepers, first, last) and keepers[first] is :host(host) {
        has_fewest_clashes(families, host, start + first, start + last)
      }
    }
  }
}

pub spec fn is_break(is_open: [Bool], first: Int, last: Int) -> Bool {
  0 < first <= last < is_open.size - 1
    and is_open[first - 1]
    and is_open[last + 1]
    and every day in first..last + 1 { not is_open[day] }
}

spec fn has_new_clash(families: [Family], saved: SavedHosts, host: Size, day: Int) -> Bool {
  host < families.size
    and (any span in families[host].away { span.first <= day <= span.last })
    and every known in saved.clashes { known.0 != host or known.1 != day }
}

// The saved plan had a break on just these days, and each day's host can still have it.
pub spec fn still_works(families: [Family], saved: SavedHosts, first: Int, last: Int) -> Bool {
  0 < first <= last < saved.keepers.size - 1
    and saved.keepers[first - 1] is :teacher
    and saved.keepers[last + 1] is :teacher
    and every day in first..last + 1 {
      saved.keepers[day] is :host(host)
        and host < families.size
        and has_offered(families[host], day)
        and not has_new_clash(families, saved, host, day - 1)
        and not has_new_clash(families, saved, host, day + 1)
    }
}

// Every break that still works has its saved host on each day.
pub spec fn keeps_what_works(
  families: [Family],
  is_open: [Bool],
  saved: SavedHosts,
  keepers: [Keeper],
) -> Bool {
  every first in 0..keepers.size {
    every last in first..keepers.size {
      if is_break(is_open, first, last) and still_works(families, saved, first, last) {
        every day in first..last + 1 { keepers[day] == saved.keepers[day] }
      }
    }
  }
}

// The day is in a break that still works.
pub spec fn is_kept(families: [Family], is_open: [Bool], saved: SavedHosts, day: Int) -> Bool {
  any first in 0..day + 1 {
    any last in day..is_open.size {
      is_break(is_open, first, last) and still_works(families, saved, first, last)
    }
  }
}

pub spec fn avoids_clashes_unless_kept(
  families: [Family],
  is_open: [Bool],
  saved: SavedHosts,
  keepers: [Keeper],
) -> Bool {
  every first in 0..keepers.size {
    every last in first..keepers.size {
      if is_run(keepers, first, last) and keepers[first] is :host(host) {
        has_fewest_clashes(families, host, first, last) or is_kept(families, is_open, saved, first)
      }
    }
  }
}

pub fn Family.is_away(self, day: Int) -> Bool {
  claim result == any span in @away { span.first <= day <= span.last }

  @away.any(span => span.has(day))
}

pub fn Family.is_free(self, day: Int) -> Bool {
  claim result == has_offered(self, day)

  (@free.is_empty() or @free.any(span => span.has(day))) and not @is_away(day)
}

// Returns the days of a break on which no family is free.
pub fn days_without_offer(families: [Family], days: Span) -> List<Int> {
  require 0 <= days.first and days.last < Size.largest()
  claim result.is_empty() == every day in days.first..days.last + 1 { has_an_offer(families, day) }

  var found = List<Int>()
  for day in days.first..days.last + 1 {
    if not families.any(family => family.is_free(day)) { found.push(day) }
  }

  found
}

// Returns the last of `days` up to which the family could have the hamster, from the first one on.
fn Family.reach(self, days: Span) -> Int {
  require 0 <= days.first and days.last < Size.largest()
  claim days.first - 1 <= result <= days.last and has_offered_all(self, days.first, result)
  claim result == days.last or not has_offered(self, result + 1)

  for day in days.first..days.last + 1 {
    if not @is_free(day) { return day - 1 }
  }

  days.last
}

// The lowest rank goes first. That's the family that can have the hamster longest, so that it moves
// as seldom as it can, and then the one that's away on fewer of the two days beside that stay.
fn Family.rank(self, days: Span) -> (Int, Int) {
  require 0 <= days.first and days.last < Size.largest()
  claim result.0 == -@reach(days) and result.1 == days_away_beside(self, days.first, @reach(days))

  last = @reach(days)
  (-last, [days.first - 1, last + 1].count(day => @is_away(day)))
}

fn SavedHosts.day_still_works(self, families: [Family], day: Size) -> Bool {
  require day < @keepers.size

  @keepers[day] is :host(host)
    and host < families.size
    and families[host].is_free(day)
    and [day - 1, day + 1].all(
      beside => not families[host].is_away(beside) or @clashes.has((host, beside))
    )
}

fn SavedHosts.break_still_works(self, families: [Family], days: Span) -> Bool {
  claim result == still_works(families, self, days.first, days.last)

  if days.first <= 0 or days.last >= @keepers.size - 1 { return false }
  for day in days.first..days.last + 1 {
    if not @day_still_works(families, day) { return false }
  }

  @keepers[days.first - 1] is :teacher and @keepers[days.last + 1] is :teacher
}

// Returns how many of the days from `first` to `last` the host had in the saved plan.
fn SavedHosts.days_had(self, host: Size, first: Size, last: Int) -> Int {
  if first >= @keepers.size or last < first { return 0 }
  @keepers[first..min(last, @keepers.size - 1) + 1].count(keeper => keeper == :host(host))
}

// How many closed days a family has offered in the whole plan, and how many it has been given.
// `settled` days are in the past or in a kept break, and `hosted` ones are the others so far.
type Share { offered: Int, settled: Size, hosted: Int = 0 }

// Chooses a family by its rank. Ties go to the one that had more of the stay's days in the saved
// plan, then the one that has hosted least, and then the one with the fewest other chances.
fn next_host(families: [Family], saved: SavedHosts, shares: [Share], days: Span) -> Size {
  require shares.size == families.size
  require 0 <= days.first and days.last < Size.largest()
  proved require has_an_offer(families, days.first)
  proved require every share in shares { share.hosted <= days.first }
  claim has_fewest_clashes(families, result, days.first, families[result].reach(days))
  claim result < families.size and has_offered(families[result], days.first)

  var free = List<Size>()
  for at, family in families {
    invariant every found in free { found < at and has_offered(families[found], days.first) }
    invariant every other in 0..at {
      if has_offered(families[other], days.first) { free.has(other) }
    }

    if family.is_free(days.first) { free.push(at) }
  }

  best = free.min_by(at => {
    rank = families[at].rank(days)
    share = shares[at]
    (rank, -saved.days_had(at, days.first, -rank.0), share.settled + share.hosted, share.offered)
  })

  best else panic("a break is only covered if a family is free on each of its days")
}

// Returns a keeper for each day of a break.
fn cover_break(
  families: [Family],
  saved: SavedHosts,
  edit shares: List<Share>,
  days: Span,
) -> List<Keeper> {
  require shares.size == families.size
  require 0 <= days.first and days.last < Size.largest()
  proved require every share in shares { share.hosted <= days.first }
  claim every share in shares { share.hosted <= days.last + 1 }
  claim shares.size == families.size and result.size == days.last - days.first + 1
  claim avoids_clashes(families, result, days.first)

  claim if every day in days.first..days.last + 1 { has_an_offer(families, day) } {
    every at, keeper in result {
      keeper is :host(host)
        and host < families.size
        and has_offered(families[host], days.first + at)
    }
  } else {
    every keeper in result { keeper is :nobody }
  }

  if not days_without_offer(families, days).is_empty() {
    return List.filled(days.size(), Keeper.nobody)
  }

  var keepers = List<Keeper>()
  while keepers.size < days.size() {
    invariant avoids_clashes(families, keepers, days.first)
    invariant if 0 < keepers.size < days.size() {
      keepers[keepers.size - 1] is :host(previous)
        and previous < families.size
        and not has_offered(families[previous], days.first + keepers.size)
    }

    rest = Span { first: days.first + keepers.size, last: days.last }
    host = next_host(families, saved, shares, rest)
    length = families[host].reach(rest) - rest.first + 1
    keepers.grow_by(length, :host(host))
    shares[host].hosted += length
  }

  keepers
}

fn break_starting(is_open: [Bool], first: Size) -> Span {
  require first < is_open.size and not is_open[first]
  claim result.first == first and result.last < is_open.size
  claim every day in first..result.last + 1 { not is_open[day] }
  claim result.last + 1 == is_open.size or is_open[result.last + 1]

  var last = first
  while last + 1 < is_open.size and not is_open[last + 1] { last += 1 }
  Span { first, last }
}

fn Family.closed_days_offered(self, past: [Keeper], is_open: [Bool]) -> Int {
  var count = 0
  for at, keeper in past {
    if keeper is not :teacher and @is_free(at - past.size) { count += 1 }
  }

  for day, is_school_day in is_open {
    if not is_school_day and @is_free(day) { count += 1 }
  }

  count
}

// Returns the keeper of each day that's in the past or in a break that still works.
fn SavedHosts.settled(self, families: [Family], is_open: [Bool]) -> List<Keeper> {
  var settled = @past
  for day in 1..is_open.size {
    if is_open[day] or not is_open[day - 1] { continue }
    days = break_starting(is_open, day)
    if @break_still_works(families, days) { settled.extend(@keepers[days.first..days.last + 1]) }
  }

  settled
}

pub fn arrange(
  families: [Family],
  is_open: [Bool],
  saved: SavedHosts = SavedHosts {},
) -> List<Keeper> {
  proved require is_open.size > 0 and is_open[0] and is_open[is_open.size - 1]
  claim is_arranged(families, is_open, result)
  claim strands_no_host(result)
  claim covers_all_it_can(families, result)
  claim avoids_clashes_unless_kept(families, is_open, saved, result)
  claim keeps_what_works(families, is_open, saved, result)

  settled = saved.settled(families, is_open)
  var shares = List.filled_by(families.size, at => Share {
    offered: families[at].closed_days_offered(saved.past, is_open),
    settled: settled.count(keeper => keeper == :host(at)),
  })

  var keepers = List<Keeper>()
  while keepers.size < is_open.size {
    // A break is covered in one go, so an iteration never starts in the middle of one.
    invariant if 0 < keepers.size < is_open.size {
      is_open[keepers.size - 1] or is_open[keepers.size]
    }

    day = keepers.size
    if is_open[day] {
      keepers.push(:teacher)
      continue
    }

    days = break_starting(is_open, day)
    if saved.break_still_works(families, days) {
      keepers.extend(saved.keepers[days.first..days.last + 1])
    } else {
      keepers.append(cover_break(families, saved, edit shares, days))
    }
  }

  keepers
}
