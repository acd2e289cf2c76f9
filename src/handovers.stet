// When a stay's host gets the hamster and gives it up, and who they meet.

import ./plan { Plan }
import ./stays { Stay }

// `family` is the other host, or none if the hamster changes hands at school.
pub data Handover { day: Int, family: Size? }

pub fn collection(plan: Plan, stay: Stay) -> Handover {
  proved require plan.stays.has(stay)
  claim never panics
  claim match result.family {
    none => result.day == stay.days.first - 1 and plan.class.calendar.is_open[result.day]
    some(family) => result.day == stay.days.first and plan.keepers[result.day - 1] == :host(family)
  }

  eve = stay.days.first - 1
  match plan.keepers[eve] {
    :teacher => Handover { day: eve, family: none }
    :host(family) => Handover { day: stay.days.first, family }
    :nobody => panic("a break is never covered in part")
  }
}

pub fn handing_back(plan: Plan, stay: Stay) -> Handover {
  proved require plan.stays.has(stay)
  claim never panics
  claim result.day == stay.days.last + 1
  claim match result.family {
    none => plan.class.calendar.is_open[result.day]
    some(family) => plan.keepers[result.day] == :host(family)
  }

  day = stay.days.last + 1
  match plan.keepers[day] {
    :teacher => Handover { day, family: none }
    :host(family) => Handover { day, family }
    :nobody => panic("a break is never covered in part")
  }
}

// A host who is told to hand over is expected: the other family's letter names them and the same
// day. The same goes for a host who is told to collect from a family.
pub proof fn letters_agree(plan: Plan, stay: Stay) {
  require plan.stays.has(stay)
  claim if handing_back(plan, stay).family is some(family) {
    any next in plan.stays {
      next.host == family
        and collection(plan, next).day == handing_back(plan, stay).day
        and collection(plan, next).family is some(giver)
        and stay.host == giver
    }
  }

  claim if collection(plan, stay).family is some(family) {
    any previous in plan.stays {
      previous.host == family
        and handing_back(plan, previous).day == collection(plan, stay).day
        and handing_back(plan, previous).family is some(taker)
        and stay.host == taker
    }
  }
}
