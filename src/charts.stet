// The weekly picture charts for the classroom wall. Anyone may see them, so they show no excuses
// and no contact details.

import markup
import zone
import ./calendar { Span }
import ./page
import ./pictures { Picture }
import ./plan { Plan }
import ./turns { Chore }

// Returns the weeks that have a school day. Each is Monday to Sunday, cut short at the plan's ends.
fn school_weeks(plan: Plan) -> List<Span> {
  calendar = plan.class.calendar
  var weeks = List<Span>()
  for monday in 1 - calendar.first.weekday()..calendar.size() by 7 {
    week = Span { first: max(monday, 0), last: min(monday + 6, calendar.size() - 1) }
    if calendar.is_open[week.first..week.last + 1].has(true) { weeks.push(week) }
  }

  weeks
}

fn day_heading(plan: Plan, day: Int) -> Html {
  start = plan.class.calendar.date(day).start_of_day()
  "<th>{zone.format("%A", start)}<small>{zone.format("%-d %B", start)}</small></th>"
}

fn adult_cell(plan: Plan, day: Int) -> Html {
  match plan.keepers[day] {
    :teacher => "<td>{plan.class.teacher}</td>"
    :host(host) => "<td>{plan.class.families[host].name}</td>"
    :nobody => "<td class='uncovered'>UNCOVERED</td>"
  }
}

fn job_cell(plan: Plan, helpers: Map<Chore, Size>, chore: Chore) -> Html {
  if not plan.is_due[chore.job][chore.day] {
    return if plan.keepers[chore.day] is :teacher {
      "<td></td>"
    } else {
      "<td class='closed'></td>"
    }
  }

  match plan.keepers[chore.day] {
    :teacher => {
      child = helpers.get(chore).map(at => plan.class.children[at].name)
      "<td>{child else plan.class.teacher}{page.tick}</td>"
    }
    :host(_) => "<td class='closed'>{Picture.home.svg()}<small>at home</small></td>"
    :nobody => "<td class='closed uncovered'>Who?</td>"
  }
}

fn chart(plan: Plan, helpers: Map<Chore, Size>, week: Span) -> Html {
  days = week.days()
  var rows = List<Html>()
  for job, is_due in plan.is_due {
    if not days.any(day => is_due[day]) { continue }
    cells = days.map(day => job_cell(plan, helpers, Chore { day, job }))
    rows.push("<tr><th>{page.job_label(plan.class.jobs[job])}</th>{cells}</tr>\n")
  }

  """
    <section class="chart">
    {page.header("Who is helping {plan.class.pet}?", plan.class.calendar.describe(week))}
    <table>
    <thead><tr><th>Job</th>{days.map(day => day_heading(plan, day))}</tr></thead>
    <tbody>
    {rows}</tbody>
    <tfoot><tr><th>Grown-up in charge</th>{days.map(day => adult_cell(plan, day))}</tr></tfoot>
    </table>
    </section>

    """
}

// Returns all the charts, to be printed with one on each sheet.
pub fn render(plan: Plan) -> Html {
  helpers = plan.helpers()
  charts = school_weeks(plan).map(week => chart(plan, helpers, week))
  page.whole("Job charts for {plan.class.pet}", Html.join(charts))
}
