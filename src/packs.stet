// What goes in the pack for a stay, and how its amounts are written.

import ./calendar { DayCount, Span }
import ./classroom { Quantity, Supply }
import ./plan { Plan }
import ./schedule { Gap }
import ./stays { Stay }

pub data Portions { for_stay: Int, spare: Int }

pub fn Portions.total(self) -> Int { @for_stay + @spare }

// A portion is used each time that the job is done. `deadline` is the day on which the host would
// next do it, if the stay ran over.
fn count_portions(
  gap: Gap,
  is_due: [Bool],
  days: Span,
  deadline: Int,
  reserve: DayCount,
) -> Portions {
  require 0 <= days.first and days.last < is_due.size
  claim result.for_stay == is_due[days.first..days.last + 1].count(due => due)

  // If the job comes up, the spares last through the reserve even if it falls due on its first day,
  // and one fewer wouldn't. Otherwise there are none.
  claim if result.for_stay > 0 or deadline <= days.last + reserve {
    (result.spare - 1) * gap < reserve <= result.spare * gap
  } else {
    result.spare == 0
  }

  for_stay = is_due[days.first..days.last + 1].count(due => due)
  comes_up = for_stay > 0 or deadline <= days.last + reserve
  Portions { for_stay, spare: if comes_up { reserve.ceil_div(gap) } else { 0 } }
}

// One line of a packing list.
pub data Item { job: Size, supply: Supply, portions: Portions }

// How much of the supply all its portions come to.
fn Item.amount(self) -> Quantity {
  claim result.units == @supply.amount.units * (@portions.for_stay + @portions.spare)

  Quantity(@supply.amount) * @portions.total()
}

// The job is due in the stay, or would be if the hamster stayed on through the reserve.
spec fn comes_up(plan: Plan, stay: Stay, job: Int) -> Bool {
  plan.is_due[job][stay.days.first..stay.days.last + 1].count(due => due) > 0
    or plan.next_deadline(job, stay.days.last) <= stay.days.last + plan.class.reserve
}

spec fn is_enough(plan: Plan, stay: Stay, job: Int, portions: Portions) -> Bool {
  portions.for_stay == plan.is_due[job][stay.days.first..stay.days.last + 1].count(due => due)
    and portions.spare >= 0
    and (not comes_up(plan, stay, job)
      or portions.spare * plan.class.jobs[job].rhythm.gap >= plan.class.reserve)
}

pub fn contents(plan: Plan, stay: Stay) -> List<Item> {
  require 0 <= stay.days.first and stay.days.last < plan.class.calendar.is_open.size

  // Packs: nothing that any job uses is left out, or runs short.
  claim every at, job in plan.class.jobs {
    every supply in job.supplies {
      any item in result {
        item.job == at and item.supply == supply and is_enough(plan, stay, at, item.portions)
      }
    }
  }

  // There's one line for each time that a job lists a supply, even if two are alike.
  claim result.map(item => item.supply) == plan.class.jobs.flat_map(job => job.supplies)

  claim every item in result {
    item.job < plan.class.jobs.size and is_enough(plan, stay, item.job, item.portions)
  }

  // A job has portions just if it comes up.
  claim every item in result {
    (item.portions.total() > 0) == comes_up(plan, stay, item.job)
  }

  var items = List<Item>()
  for at, job in plan.class.jobs {
    deadline = plan.next_deadline(at, stay.days.last)
    portions =
      count_portions(job.rhythm.gap, plan.is_due[at], stay.days, deadline, plan.class.reserve)
    items.append(job.supplies.map(supply => Item { job: at, supply, portions }))
  }

  items
}

// Packs: a host packs the total, does the stay's jobs, and then goes on from each job's next
// deadline. The first time that there's no portion left is after the reserve has ended.
pub proof fn pack_outlasts_the_reserve(plan: Plan, stay: Stay) {
  require 0 <= stay.days.first and stay.days.last < plan.class.calendar.is_open.size
  claim every item in contents(plan, stay) {
    used = plan.is_due[item.job][stay.days.first..stay.days.last + 1].count(due => due)
    left = item.portions.total() - used
    left >= 0
      and plan.next_deadline(item.job, stay.days.last) + left * plan.class.jobs[item.job].rhythm.gap
        > stay.days.last + plan.class.reserve
  }
}

// Returns the items to list, both in the letter and under --packs.
pub fn to_pack(plan: Plan, stay: Stay) -> List<Item> {
  require 0 <= stay.days.first and stay.days.last < plan.class.calendar.is_open.size

  // A line of the pack is only left off if it has no portions.
  claim result
    == contents(plan, stay).filter(item => item.portions.for_stay + item.portions.spare > 0)

  contents(plan, stay).filter(item => item.portions.total() > 0)
}

fn measure(amount: Quantity, unit: Str) -> Text {
  number = amount.text().without_trailing_zeros()
  if unit.is_empty() { number } else { "{number} {unit}" }
}

pub fn one_portion(supply: Supply) -> Text { measure(supply.amount, supply.unit) }

const measures: List<Text> = [
  "mg", "g", "gram", "kg", "oz", "ounce", "lb", "pound", "ml", "l", "litre", "liter", "fl oz",
  "tsp", "teaspoon", "tbsp", "tablespoon", "cup", "scoop", "handful", "drop",
]

// Whether portions can be added up by multiplying their number. With any other words, that may give
// too little, as for "1 lb 4 oz", or too much, as for "1 inch cube".
fn is_measure(unit: Str) -> Bool {
  name = unit.lower_ascii().replace(".", "")
  measures.has(name.trim_prefix("heaped ").trim_prefix("level ").trim_suffix("s"))
}

// Returns the count and size of the portions, such as "4 × 10 g".
pub fn Item.describe_portions(self) -> Text { "{@portions.total()} × {one_portion(@supply)}" }

pub fn Item.in_all(self) -> Text {
  unit = @supply.unit
  if unit.is_empty() or is_measure(unit) { measure(@amount(), unit) } else { @describe_portions() }
}

// The letter's packing list in one line, without the equipment.
fn line(plan: Plan, stay: Stay) -> Text {
  rows = to_pack(plan, stay).map(item => "{item.supply.name}, {item.describe_portions()}")
  supplies = if rows.is_empty() { "no supplies" } else { rows.join("; ") }
  "Pack for {plan.dates(stay).describe()}: {supplies}."
}

// Returns a line for each stay's pack, except those in the past.
pub fn lines(plan: Plan) -> Text { plan.stays.map(stay => "{line(plan, stay)}\n").join("") }
