// The teacher's own page: what to act on, links to the pages to print, and how turns were shared.

import markup
import ./folder
import ./page
import ./plan { Plan }
import ./stays { Stay }
import ./summary

fn stay_row(plan: Plan, stay: Stay) -> Html {
  calendar = plan.class.calendar
  letter = folder.letter_name(calendar.date(stay.days.first))
  """
    <tr class="{if stay.host is none { "uncovered" } else { "" }}"><td>{calendar.describe(stay.days)}</td>
    <td>{summary.host_name(plan, stay.host)}</td><td><a href="./{letter}">Letter and pack</a></td></tr>

    """
}

fn turn_table(plan: Plan) -> Html {
  var counts = Map<(Size, Size), Int>()
  for turn in plan.turns {
    if turn.child is some(child) { counts.increment((child, turn.chore.job)) }
  }

  var rows = List<Html>()
  for at, child in plan.class.children {
    var cells = List<Html>(), total = 0
    for job, details in plan.class.jobs {
      if details.is_for_adults { continue }
      count = counts.get((at, job)) else 0
      cells.push(if child.excused_from.has(job) { "<td>excused</td>" } else { "<td>{count}</td>" })
      total += count
    }

    rows.push("<tr><th>{child.name}</th>{cells}<td>{total}</td></tr>\n")
  }

  headings: List<Html> =
    plan.class.jobs.filter(job => not job.is_for_adults).map(job => "<th>{job.name}</th>")
  "<table><thead><tr><th>Child</th>{headings}<th>In all</th></tr></thead>\n{rows}</table>"
}

pub fn render(plan: Plan) -> Html {
  warnings: List<Html> =
    summary.warnings(plan).map(warning => "<p class='uncovered'>{warning}</p>\n")
  page.whole(summary.title(plan), """
    <section>
    {page.header("For {plan.class.teacher}", summary.title(plan))}
    {warnings}
    <p>{summary.closing(plan)}</p>
    <p><a href="./{folder.charts_name}">Weekly job charts</a></p>
    <h2>Out of class</h2>
    <table>
    <thead><tr><th>Days</th><th>Host</th><th>To print</th></tr></thead>
    {plan.stays.map(stay => stay_row(plan, stay))}</table>
    <h2>Turns</h2>
    {turn_table(plan)}
    </section>
    """)
}
