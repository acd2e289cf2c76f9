// When a stay's host gets the hamster and gives it up, and who they meet.

import ./hosting { Family }
import ./plan { Plan }
import ./stays { Stay }

pub type TimeOfDay = morning | evening

// `family` is the other host, or none if the hamster changes hands at school.
pub data Handover { day: Int, time: TimeOfDay, family: Size? }

// Says when a family gets the hamster from another, for a stay that starts on `first`.
fn meeting(taker: Family, first: Size) -> (Int, TimeOfDay) {
  eve = first - 1
  if taker.is_away(eve) { (first, :morning) } else { (eve, :evening) }
}

pub fn collection(plan: Plan, stay: Stay) -> Handover {
  proved require plan.stays.has(stay)
  claim never panics
  claim result.day == if result.time is :evening { stay.days.first - 1 } else { stay.days.first }
  claim match result.family {
    none => result.time is :evening and plan.class.calendar.is_open[result.day]
    some(family) => plan.keepers[stay.days.first - 1] == :host(family)
  }

  // Away days: nobody has to collect from another family on a day when they're away. They only wait
  // for the morning if they're away the evening before.
  claim if result.family is not none and stay.host is some(host) {
    not plan.class.families[host].is_away(result.day)
      and (result.time is :evening or plan.class.families[host].is_away(result.day - 1))
  }

  eve = stay.days.first - 1
  match (plan.keepers[eve], stay.host) {
    (:teacher, _) => Handover { day: eve, time: :evening, family: none }
    (:host(giver), some(taker)) => {
      (day, time) = meeting(plan.class.families[taker], stay.days.first)
      Handover { day, time, family: giver }
    }
    else => panic("a break is never covered in part")
  }
}

pub fn handing_back(plan: Plan, stay: Stay) -> Handover {
  proved require plan.stays.has(stay)
  claim never panics
  claim result.day == if result.time is :evening { stay.days.last } else { stay.days.last + 1 }
  claim match result.family {
    none => result.time is :morning and plan.class.calendar.is_open[result.day]
    some(family) => plan.keepers[stay.days.last + 1] == :host(family)
  }

  next = stay.days.last + 1
  match plan.keepers[next] {
    :teacher => Handover { day: next, time: :morning, family: none }
    :host(taker) => {
      (day, time) = meeting(plan.class.families[taker], next)
      Handover { day, time, family: taker }
    }
    :nobody => panic("a break is never covered in part")
  }
}

// Handovers: a host who is told to hand over is expected. The other family's letter names them and
// the same day and time. The same goes for a host who is told to collect from a family.
pub proof fn letters_agree(plan: Plan, stay: Stay) {
  require plan.stays.has(stay)
  claim if handing_back(plan, stay).family is some(family) {
    any next in plan.stays {
      next.host == family
        and collection(plan, next).day == handing_back(plan, stay).day
        and collection(plan, next).time == handing_back(plan, stay).time
        and collection(plan, next).family is some(giver)
        and stay.host == giver
    }
  }

  claim if collection(plan, stay).family is some(family) {
    any previous in plan.stays {
      previous.host == family
        and handing_back(plan, previous).day == collection(plan, stay).day
        and handing_back(plan, previous).time == collection(plan, stay).time
        and handing_back(plan, previous).family is some(taker)
        and stay.host == taker
    }
  }
}
