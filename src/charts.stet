// The weekly picture charts for the classroom wall. Anyone may see them, so they show no excuses
// and no contact details.

import markup
import zone
import ./diary { Chart, Day, Label, Task }
import ./names { as_seen }
import ./page
import ./pictures { Picture }
import ./plan { Plan }

fn chart_for(pet: Str, jobs: [Label], days: [Day]) -> Chart {
  due = Set.of(days.flat_map(day => day.tasks.map(task => as_seen(task.job))))
  Chart { pet, rows: jobs.filter(job => due.has(as_seen(job.name))), days }
}

// Adds the saved rows of the jobs that have gone, each after the row that it followed.
fn with_former_jobs(take jobs: List<Label>, saved: [Label]) -> List<Label> {
  var rows = jobs, next = 0
  for label in saved {
    job = as_seen(label.name)
    if rows.find_where(row => as_seen(row.name) == job) is some(at) {
      next = at + 1
    } else {
      rows.insert(next, label)
      next += 1
    }
  }

  rows
}

// Returns a chart for each week that has a school day. Each is Monday to Sunday, cut short at the
// plan's ends.
pub fn list(plan: Plan) -> List<Chart> {
  // The past: a chart that ends before day 0 is listed as it was saved.
  claim every chart in plan.carryover.past.charts {
    chart.dates().last >= plan.class.calendar.first or result.has(chart)
  }

  start = plan.class.calendar.first
  saved = plan.carryover.past.charts
  var charts = saved.filter(chart => chart.dates().last < start)
  var jobs = plan.class.jobs.map(job => Label { name: job.name, picture: job.picture })
  var days = plan.named_days()

  // A revision may start in the middle of a week.
  if saved.first_where(chart => chart.dates().last >= start) is some(begun) {
    jobs = with_former_jobs(jobs, begun.rows)
    days = begun.days.filter(day => day.date < start) + days
  }

  for week in days.chunks_by(day => day.date.monday()) {
    if week.any(day => day.adult is :teacher(_)) {
      charts.push(chart_for(plan.class.pet, jobs, week))
    }
  }

  charts
}

fn day_heading(day: Day) -> Html {
  start = day.date.start_of_day()
  "<th>{zone.format("%A", start)}<small>{zone.format("%-d %B", start)}</small></th>"
}

fn adult_cell(day: Day) -> Html {
  match day.adult {
    :teacher(name) | :host(name) => "<td>{name}</td>"
    :nobody => "<td class='uncovered'>UNCOVERED</td>"
  }
}

fn job_cell(day: Day, due: read Task?) -> Html {
  task = due else {
    return if day.adult is :teacher(_) { "<td></td>" } else { "<td class='closed'></td>" }
  }

  match day.adult {
    :teacher(teacher) => "<td>{task.child else teacher}{page.tick}</td>"
    :host(_) => "<td class='closed'>{Picture.home.svg()}<small>at home</small></td>"
    :nobody => "<td class='closed uncovered'>Who?</td>"
  }
}

pub fn sheet(chart: Chart) -> Html {
  days = chart.days
  tasks_by_job = days.map(day => Map.of(day.tasks, task => (as_seen(task.job), task)))
  var rows = List<Html>()
  for label in chart.rows {
    job = as_seen(label.name)
    cells = List.filled_by(days.size, at => job_cell(days[at], tasks_by_job[at].get(job)))
    rows.push("<tr><th>{page.job_label(label)}</th>{cells}</tr>\n")
  }

  """
    <section class="chart">
    {page.header("Who is helping {chart.pet}?", chart.dates().describe())}
    <table>
    <thead><tr><th>Job</th>{days.map(day => day_heading(day))}</tr></thead>
    <tbody>
    {rows}</tbody>
    <tfoot><tr><th>Grown-up in charge</th>{days.map(day => adult_cell(day))}</tr></tfoot>
    </table>
    </section>

    """
}

// Returns all the charts, to be printed with one on each sheet.
pub fn render(plan: Plan) -> Html {
  page.whole("Job charts for {plan.class.pet}", Html.join(list(plan).map(chart => sheet(chart))))
}
