// The teacher's own page: what to act on, links to the pages to print, and how turns were shared.

import markup
import ./folder
import ./names { as_seen }
import ./page
import ./plan { Plan }
import ./revision { Notices }
import ./summary { Row }

fn stay_row(row: Row) -> Html {
  letter = folder.letter_name(row.dates.first)
  """
    <tr class="{if row.host is none { "uncovered" } else { "" }}"><td>{row.dates.describe()}</td>
    <td>{row.host_name()}</td><td><a href="./{letter}">Letter and pack</a></td></tr>

    """
}

// The turns that were really given, past ones included. Names are kept by how they're seen, and
// those in the class file come first.
type Tally {
  children: Map<Text, Text>,
  jobs: Map<Text, Text>,
  turns: Map<(Text, Text), Int> = Map(),  // By child and job.
}

fn Tally.add(edit self, child: Str, job: Str) {
  key = (as_seen(child), as_seen(job))
  _ = @children.get_or_insert(key.0, child)
  _ = @jobs.get_or_insert(key.1, job)
  @turns.increment(key)
}

fn tally(plan: Plan) -> Tally {
  class = plan.class
  var found = Tally {
    children: Map.of(class.children, child => (as_seen(child.name), child.name)),
    jobs: Map.of(
      class.jobs.filter(job => not job.is_for_adults),
      job => (as_seen(job.name), job.name),
    ),
  }

  for day in plan.carryover.past.days {
    for task in day.tasks {
      if task.child is some(child) { found.add(child, task.job) }
    }
  }

  for turn in plan.turns {
    if turn.child is some(child) {
      found.add(class.children[child].name, class.jobs[turn.chore.job].name)
    }
  }

  found
}

fn turn_cell(count: Int, is_excused: Bool) -> Html {
  if not is_excused { return "<td>{count}</td>" }
  if count == 0 { "<td>excused</td>" } else { "<td>{count}, now excused</td>" }
}

fn turn_table(plan: Plan) -> Html {
  var excuses = Set<(Text, Text)>()
  for child in plan.class.children {
    for job in child.excused_from {
      excuses.add((as_seen(child.name), as_seen(plan.class.jobs[job].name)))
    }
  }

  counts = tally(plan)
  var rows = List<Html>()
  for child, name in counts.children {
    var cells = List<Html>(), total = 0
    for job, _ in counts.jobs {
      count = counts.turns.get((child, job)) else 0
      cells.push(turn_cell(count, excuses.has((child, job))))
      total += count
    }

    rows.push("<tr><th>{name}</th>{cells}<td>{total}</td></tr>\n")
  }

  headings: List<Html> = counts.jobs.values().map(job => "<th>{job}</th>")
  "<table><thead><tr><th>Child</th>{headings}<th>In all</th></tr></thead>\n{rows}</table>"
}

// `to_do` has what a revision says about the letters and charts.
pub fn render(plan: Plan, notices: Notices = Notices {}, to_do: [Text] = []) -> Html {
  reminders: List<Html> = to_do.map(line => "<p>{line}</p>\n")
  warnings: List<Html> =
    summary.warnings(plan, notices).map(warning => "<p class='uncovered'>{warning}</p>\n")
  page.whole(summary.title(plan), """
    <section>
    {page.header("For {plan.class.teacher}", summary.title(plan))}
    {warnings}
    <p>{summary.closing(plan)}</p>
    {reminders}<p><a href="./{folder.charts_name}">Weekly job charts</a></p>
    <h2>Out of class</h2>
    <table>
    <thead><tr><th>Days</th><th>Host</th><th>To print</th></tr></thead>
    {summary.rows(plan).map(row => stay_row(row))}</table>
    <h2>Turns</h2>
    {turn_table(plan)}
    </section>
    """)
}
