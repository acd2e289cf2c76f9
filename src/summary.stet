// What the teacher needs to know about a plan, in words.

import unicode
import ./calendar { Dates, Span }
import ./handovers
import ./hosting { Family }
import ./plan { Plan }
import ./revision { Notices }
import ./stays { Stay }

pub fn title(plan: Plan) -> Text {
  calendar = plan.class.calendar
  first = plan.carryover.past.days.first()?.date else calendar.first
  "Care plan for {plan.class.pet}, {Dates { first, last: calendar.date(calendar.size() - 1) }.describe()}"
}

// One line of the table of stays. `host` is none if the stay is uncovered.
pub data Row { dates: Dates, host: Text? }

pub fn Row.host_name(self) -> Str { @host else "UNCOVERED" }

// Returns a row for each stay, including those in the past.
pub fn rows(plan: Plan) -> List<Row> {
  plan.carryover.past.letters.map(letter => Row { dates: letter.dates, host: letter.host })
    + plan.stays.map(stay => Row { dates: plan.dates(stay), host: plan.host_name(stay) })
}

// Joins days that follow each other into spans. The days have to be in order.
fn as_spans(days: [Int]) -> List<Span> {
  claim every day in days {
    any span in result { span.first <= day <= span.last }
  }

  var spans = List<Span>()
  for day in days {
    if spans.last() is some(span) and span.last + 1 == day {
      spans[spans.size - 1] = Span { first: span.first, last: day }
    } else {
      spans.push(Span { first: day, last: day })
    }
  }

  spans
}

fn uncovered_warning(plan: Plan, stay: Stay) -> Text {
  calendar = plan.class.calendar
  gaps = as_spans(hosting.days_without_offer(plan.class.families, stay.days))
  when = if gaps == [stay.days] {
    "then"
  } else {
    gaps.map(span => calendar.dates(span).describe()).join(" or ")
  }

  "UNCOVERED: {plan.dates(stay).describe()}. No host is free {when}."
}

fn away_warning(plan: Plan, family: Family, day: Int, errand: Str) -> Text {
  "{family.name} is away on {plan.class.calendar.short_date(day)}, but is asked to {errand} that day."
}

// A stay that's in the past may still end with a trip on the day that the plan is revised from.
fn return_warning(plan: Plan) -> Text? {
  :host(host) = try plan.carryover.hosts.past.last() else return none
  family = plan.class.families[host]
  if not family.is_away(0) { return none }
  away_warning(plan, family, 0, "return {plan.class.pet} to school")
}

// A host is free on each day of the stay, but may be away on the day before it or the day after.
fn away_warnings(plan: Plan, stay: Stay) -> List<Text> {
  proved require plan.stays.has(stay)

  // Away days: each trip on a day when the host is away gets a warning, wherever it's to.
  claim if stay.host is some(host) {
    result.size == [handovers.collection(plan, stay), handovers.handing_back(plan, stay)].count(
      trip => plan.class.families[host].is_away(trip.day)
    )
  }

  host = stay.host else return []
  family = plan.class.families[host]
  pet = plan.class.pet
  end = handovers.handing_back(plan, stay)
  last_errand = match end.family {
    none => "return {pet} to school"
    some(next) => "hand {pet} over to {plan.class.families[next].name}"
  }

  // A collection from another family is never on a day when the host is away.
  trips = [(handovers.collection(plan, stay), "collect {pet} from school"), (end, last_errand)]

  var found = List<Text>()
  for (trip, errand) in trips {
    if family.is_away(trip.day) { found.push(away_warning(plan, family, trip.day, errand)) }
  }

  found
}

// `span` is before day 0, which is the day after the last of the past ones.
fn closed_warning(plan: Plan, span: Span) -> Text {
  past = plan.carryover.past.days
  dates = Dates { first: past[past.size + span.first].date, last: past[past.size + span.last].date }

  "NOT REVISED: {dates.describe()}. School is now closed then, and no host is arranged."
}

// Returns a sentence for each thing that the teacher has to act on.
pub fn warnings(plan: Plan, notices: Notices) -> List<Text> {
  // Away days: each warning of a trip is in the list, even a past host's.
  claim every stay in plan.stays {
    every warning in away_warnings(plan, stay) { result.has(warning) }
  }

  claim if return_warning(plan) is some(warning) { result.has(warning) }

  // Newly closed days: no past day that's now closed is passed over in silence.
  claim every day in notices.now_closed {
    any span in as_spans(notices.now_closed) {
      span.first <= day <= span.last and result.has(closed_warning(plan, span))
    }
  }

  var found =
    plan.stays.filter(stay => stay.host is none).map(stay => uncovered_warning(plan, stay))
  if return_warning(plan) is some(warning) { found.push(warning) }
  for stay in plan.stays { found.append(away_warnings(plan, stay)) }
  for at, job in plan.class.jobs {
    if plan.turns.any(turn => turn.chore.job == at and turn.child is none) {
      found.push("No child may do \"{job.name}\", so it goes to {plan.class.teacher}.")
    }
  }

  for span in as_spans(notices.now_closed) { found.push(closed_warning(plan, span)) }
  for name in notices.lost_free_lines {
    found.push(
      "{name} no longer has a free line, so can be given any day. If they've cancelled, remove the host."
    )
  }

  found
}

pub fn closing(plan: Plan) -> Text {
  calendar = plan.class.calendar
  "{plan.class.teacher} has the school days. Nothing is arranged after {calendar.short_date(calendar.size() - 1)}."
}

pub fn text(plan: Plan, notices: Notices = Notices {}) -> Text {
  var cells: List<List<Text>> = [["Out of class", "Days", "Host"]]
  for row in rows(plan) {
    cells.push([row.dates.describe(), "{row.dates.size()}", row.host_name()])
  }

  var lines: List<Text> = [title(plan), ""]
  if cells.size > 1 { lines.push(unicode.format_table(cells, [:left, :right])) }
  lines.append(warnings(plan, notices))
  lines.push(closing(plan))
  lines.join("\n") + "\n"
}
