// What the teacher needs to know about a plan, in words.

import unicode
import ./calendar { Span }
import ./handovers
import ./hosting
import ./plan { Plan }
import ./stays { Stay }

pub fn title(plan: Plan) -> Text {
  calendar = plan.class.calendar
  "Care plan for {plan.class.pet}, {calendar.describe(Span { first: 0, last: calendar.size() - 1 })}"
}

pub fn host_name(plan: Plan, host: Size?) -> Text {
  if host is some(at) { plan.class.families[at].name } else { "UNCOVERED" }
}

// Joins days that follow each other into spans. The days have to be in order.
fn as_spans(days: [Int]) -> List<Span> {
  var spans = List<Span>()
  for day in days {
    if spans.last() is some(span) and span.last + 1 == day {
      spans[spans.size - 1] = Span { first: span.first, last: day }
    } else {
      spans.push(Span { first: day, last: day })
    }
  }

  spans
}

fn uncovered_warning(plan: Plan, stay: Stay) -> Text {
  calendar = plan.class.calendar
  gaps = as_spans(hosting.days_without_offer(plan.class.families, stay.days))
  when = if gaps == [stay.days] {
    "then"
  } else {
    gaps.map(span => calendar.describe(span)).join(" or ")
  }

  "UNCOVERED: {calendar.describe(stay.days)}. No host is free {when}."
}

// A host is free on each day of the stay, but may be away on the day before it or the day after.
fn away_warnings(plan: Plan, stay: Stay) -> List<Text> {
  proved require plan.stays.has(stay)

  // Each trip on a day when the host is away gets a warning, wherever it's to.
  claim if stay.host is some(host) {
    result.size == [handovers.collection(plan, stay), handovers.handing_back(plan, stay)].count(
      trip => plan.class.families[host].is_away(trip.day)
    )
  }

  host = stay.host else return []
  family = plan.class.families[host]
  pet = plan.class.pet
  end = handovers.handing_back(plan, stay)
  last_errand = match end.family {
    none => "return {pet} to school"
    some(next) => "hand {pet} over to {plan.class.families[next].name}"
  }

  // A collection from another family is never on a day when the host is away.
  trips = [(handovers.collection(plan, stay), "collect {pet} from school"), (end, last_errand)]

  var found = List<Text>()
  for (trip, errand) in trips {
    if family.is_away(trip.day) {
      date = plan.class.calendar.short_date(trip.day)
      found.push("{family.name} is away on {date}, but is asked to {errand} that day.")
    }
  }

  found
}

// Returns a sentence for each thing that the teacher has to act on.
pub fn warnings(plan: Plan) -> List<Text> {
  claim every stay in plan.stays {
    every warning in away_warnings(plan, stay) { result.has(warning) }
  }

  var found =
    plan.stays.filter(stay => stay.host is none).map(stay => uncovered_warning(plan, stay))
  for stay in plan.stays { found.append(away_warnings(plan, stay)) }
  for at, job in plan.class.jobs {
    if plan.turns.any(turn => turn.chore.job == at and turn.child is none) {
      found.push("No child may do \"{job.name}\", so it goes to {plan.class.teacher}.")
    }
  }

  found
}

pub fn closing(plan: Plan) -> Text {
  calendar = plan.class.calendar
  "{plan.class.teacher} has the school days. Nothing is arranged after {calendar.short_date(calendar.size() - 1)}."
}

pub fn text(plan: Plan) -> Text {
  var rows: List<List<Text>> = [["Out of class", "Days", "Host"]]
  for stay in plan.stays {
    rows.push([
      plan.class.calendar.describe(stay.days),
      "{stay.days.size()}",
      host_name(plan, stay.host),
    ])
  }

  var lines: List<Text> = [title(plan), ""]
  if rows.size > 1 { lines.push(unicode.format_table(rows, [:left, :right])) }
  lines.append(warnings(plan))
  lines.push(closing(plan))
  lines.join("\n") + "\n"
}
