// The letter for a stay. An uncovered stay gets one too, with a space for the name of whoever
// steps in.

import markup
import time { Date }
import ./calendar { short_form }
import ./classroom { Job, Supply }
import ./handovers { Handover }
import ./hosting { Family }
import ./packs { Item }
import ./page
import ./plan { Plan }
import ./stays { Stay }

fn name_and_contact(family: Family) -> Text {
  if family.contact is some(contact) { "{family.name} ({contact})" } else { family.name }
}

fn collection(plan: Plan, handover: Handover) -> Html {
  date = plan.class.calendar.long_date(handover.day)
  match handover.family {
    none => "<b>Collect on {date}</b>, from school at the end of the day."
    some(family) => "<b>Collect on {date}</b>, in the {handover.time.name}, from {name_and_contact(plan.class.families[family])}."
  }
}

fn handing_back(plan: Plan, handover: Handover) -> Html {
  date = plan.class.calendar.long_date(handover.day)
  match handover.family {
    none => "<b>Return on {date}</b>, to school in the morning, with any portions that are left."
    some(family) => "<b>Hand over on {date}</b>, in the {handover.time.name}, to {name_and_contact(plan.class.families[family])}. Pass on the equipment, and the packs for the rest of the break."
  }
}

fn checklist(plan: Plan, stay: Stay) -> Html {
  headings: List<Html> =
    plan.class.jobs.map(job => "<th>{job.picture.svg()}<small>{job.name}</small></th>")
  var rows = List<Html>()
  for day in stay.days.days() {
    cells: List<Html> =
      plan.is_due.map(is_due => if is_due[day] { "<td>{page.tick}</td>" } else { "<td></td>" })
    rows.push("<tr><th>{plan.class.calendar.short_date(day)}</th>{cells}</tr>\n")
  }

  "<table class='checklist'><thead><tr><th>Day</th>{headings}</tr></thead>\n{rows}</table>"
}

fn packing_row(plan: Plan, item: Item) -> Html {
  """
    <tr><td>{page.tick} {item.supply.name}<small>{plan.class.jobs[item.job].name}</small></td>
    <td><b>{item.describe_portions()}</b></td><td>{item.portions.for_stay}</td>
    <td>{item.portions.spare}</td><td>{item.in_all()}</td></tr>

    """
}

fn packing_list(plan: Plan, stay: Stay) -> Html {
  items = packs.to_pack(plan, stay)
  if items.is_empty() and plan.class.equipment.is_empty() { return "<p>Nothing is needed.</p>" }

  equipment: List<Html> =
    plan.class.equipment.map(thing => "<tr><td colspan='5'>{page.tick} {thing}</td></tr>\n")
  """
    <table>
    <thead><tr><th>Item</th><th>Portions</th><th>For the stay</th><th>Spare</th><th>In all</th></tr></thead>
    {items.map(item => packing_row(plan, item))}{equipment}</table>
    """
}

fn portion_of(supply: Supply) -> Text {
  "{packs.one_portion(supply)} {if supply.unit.is_empty() { "×" } else { "of" }} {supply.name}"
}

fn directions(job: Job) -> Text {
  var sentences = List<Text>()
  if job.is_for_adults { sentences.push("Adults only.") }
  for supply in job.supplies { sentences.push("Use {portion_of(supply)}.") }
  (sentences + job.instructions).join(" ")
}

// Returns the date on which a job next falls due if the stay runs over.
fn next_date(plan: Plan, stay: Stay, job: Size) -> Date? {
  require job < plan.class.jobs.size and 0 <= stay.days.last < plan.class.calendar.is_open.size
  claim match result {
    some(date) =>
      time.days_between(plan.class.calendar.first, date) == plan.next_deadline(job, stay.days.last)
    none => time.days_between(plan.class.calendar.first, Date { year: 9999, month: 12, day: 31 })
      < plan.next_deadline(job, stay.days.last)
  }

  plan.class.calendar.first.plus_days(plan.next_deadline(job, stay.days.last))
}

// What a host needs to keep a job's gap if the hamster can't be handed on in time.
fn carrying_on(plan: Plan, stay: Stay, job: Size) -> Text {
  gap = plan.class.jobs[job].rhythm.gap
  how_often = if gap == 1 { "every day" } else { "every {gap} days" }
  date = next_date(plan, stay, job) else return "after the year 9999"
  "{short_form(date)}, then {how_often}"
}

fn job_guide(plan: Plan, stay: Stay) -> Html {
  var rows = List<Html>()
  for at, job in plan.class.jobs {
    rows.push(
      "<tr><th>{job.name}</th><td>{directions(job)}</td><td>{carrying_on(plan, stay, at)}</td></tr>\n"
    )
  }

  "<table><thead><tr><th>Job</th><th>How</th><th>If the stay runs over</th></tr></thead>\n{rows}</table>"
}

fn greeting(plan: Plan, stay: Stay) -> Html {
  host = stay.host else return """
    <p class="uncovered">UNCOVERED: no adult has been found for these days. This letter is for whoever steps in.</p>
    <p>Dear ______________________,</p>
    """

  "<p>Dear {plan.class.families[host].name},</p>"
}

pub fn render(plan: Plan, stay: Stay) -> Html {
  proved require plan.stays.has(stay)

  class = plan.class
  start = collection(plan, handovers.collection(plan, stay))
  end = handing_back(plan, handovers.handing_back(plan, stay))
  title = "{class.pet} is coming to stay"
  dates = plan.dates(stay).describe()
  spares = if class.reserve == 0 {
    "There are no spare portions."
  } else {
    "The spare portions last {class.reserve.with_noun("more day", "more days")}, in case the stay runs over."
  }

  contacts: List<Html> = class.contacts.map(contact => "<p>If you need help: {contact}</p>")

  page.whole(
    "{title}, {dates}",
    """
      <section class="letter">
      {page.header(title, dates)}
      {greeting(plan, stay)}
      <p>Thank you for looking after {class.pet} for {stay.days.size().with_noun("day", "days")}.</p>
      <div class="dates"><p>{start}</p><p>{end}</p></div>
      <h2>Jobs to do</h2>
      <p>Each circle is a job for that day. Tick it when it's done.</p>
      {checklist(plan, stay)}
      <h2>What to pack</h2>
      <p>{spares}</p>
      {packing_list(plan, stay)}
      <h2>About the jobs</h2>
      {job_guide(plan, stay)}
      {contacts}
      <p>With thanks from {class.teacher} and the class</p>
      </section>
      """,
  )
}
