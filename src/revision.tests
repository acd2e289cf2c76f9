import ./classes { opening }
import ./reading { planned, revised, revision_of }

// Three weeks from Monday 11 January 2027.
const class = """
  {opening("2027-01-11", "2027-02-01")}
  job: Feed
    gap: 1 day
  job: Clean
    gap: 7 days
    last done: 2027-01-07
  child: Ada
  child: Bo
  child: Cy
  host: Mr Kim
  host: Ms Lee

  """

// The days of January from `--from` on which the job is due. The 32nd is 1 February.
fn due(plan: Plan, job: Str) -> List<Int> {
  plan.named_days()
    .filter(day => day.tasks.any(task => task.job == job))
    .map(day => day.date.day_of_year())
}

fn hosts(plan: Plan) -> List<Text> {
  plan.stays.map(stay => stay.host.map(at => plan.class.families[at].name) else "")
}

// The initial of each child who feeds the hamster, from `--from`.
fn feeders(plan: Plan) -> Text {
  tasks = plan.named_days().flat_map(day => day.tasks)
  tasks
    .filter(task => task.job == "Feed")
    .filter_map(task => task.child)
    .map(name => name[..1])
    .join("")
}

test "revising is refused for another first day, or a date without school in both plans" {
  before = planned(class + "closed: 2027-01-20")
  expect revised(
    before,
    class.replace("day: 2027-01-11", "day: 2027-01-08"),
    "2027-01-19",
  ) fails :first_day_changed
  expect revised(before, class + "closed: 2027-01-19", "2027-01-19") fails :no_school_in_class_file
  expect revised(
    before,
    class,
    each("2027-01-08", "2027-01-16", "2027-02-02"),
  ) fails :no_school_in_class_file

  longer = class.replace("2027-02-01", "2027-02-02")
  expect revised(before, longer, each("2027-01-20", "2027-02-02")) fails :no_school_in_saved_plan
}

test "a job goes on from when it was last due, and is due at once if it's late" {
  with_gap = each(("7 days", [21, 28]), ("6 days", [20, 26, 32]), ("4 days", [19, 23, 27, 31]))
  plan = revised(planned(class), class.replace("7 days", with_gap.0), "2027-01-19")
  expect due(plan, "Clean") == with_gap.1
}

test "a job that hasn't been due goes on from `last done`, or else is due at once" {
  added = "job: Weigh\n gap: 2 weeks\n last done: 2027-01-08\njob: Bath\n gap: 10 days\n"
  plan = revised(planned(class), class + added, "2027-01-19")
  expect due(plan, "Weigh") == [22]
  expect due(plan, "Bath") == [19, 29]
}

test "a job that's dropped and brought back goes on from when it was last due" {
  without = revised(planned(class), class.replace("job: Clean", "job: Other"), "2027-01-15")
  expect due(revised(without, class, "2027-01-19"), "Clean") == [21, 28]
}

test "capitals, spacing and the order of the lists move no host, job or turn" {
  before = planned(class)
  retyped = class
      .replace("child: Ada\n", "")
      .replace("host: Mr Kim\n", "")
      .replace("job: Clean", "job: CLEAN")
    + "child: ADA\nhost: mr   kim"
  plan = revised(before, retyped, "2027-01-12")
  expect hosts(plan) == ["mr   kim", "Ms Lee", "mr   kim"]
  expect due(plan, "CLEAN") == [14, 21, 28]
  expect feeders(plan) == feeders(before)[1..]
  expect plan.carryover.turns.helpers is not none
}

test "a clash that the teacher was warned of isn't new, but one that arose in the past is" {
  away = class.replace("host: Ms Lee", "host: Ms Lee\n away: 2027-01-22")
  warned = planned(away.replace("host: Mr Kim", ""))
  expect hosts(revised(warned, away, "2027-01-19")) == ["Ms Lee", "Ms Lee"]

  unwarned = revised(planned(class), away, "2027-01-26")
  expect hosts(revised(unwarned, away, "2027-01-19")) == ["Mr Kim", "Mr Kim"]
}

test "turns are only kept if the children and their excuses are unchanged" {
  (changed, may_keep) = each(
    (class + "child: Di", false),
    (class.replace("child: Cy", ""), false),
    (class.replace("child: Cy", "child: Di"), false),
    (class.replace("child: Cy", "child: Cy\n excused from: Clean"), false),
    (class + "job: Weigh\n gap: 1 day\n adults only: yes", true),
  )
  expect (revised(planned(class), changed, "2027-01-19").carryover.turns.helpers is not none)
    == may_keep
}

test "a new job for adults doesn't change the excuses of a child who does no jobs" {
  excused = class + "child: Di\n excused from: all jobs\n"
  plan =
    revised(planned(excused), excused + "job: Weigh\n gap: 1 day\n adults only: yes", "2027-01-19")
  expect plan.carryover.turns.helpers is not none
}

test "a child who joined late gets turns if the plan is revised again from an earlier date" {
  joined = revised(planned(class), class + "child: Di", "2027-01-28")
  again = revised(joined, class + "child: Di", "2027-01-29")
  expect feeders(revised(again, class + "child: Di", "2027-01-18"))[..5].contains("D")
}

test "hosts who have lost their free lines are found by name, in the class file's order" {
  (start, _) = class.cut_text("host:")
  before = planned(
    start
      + "host: Mr Kim\n free: 2026-01-16\nhost: Ms Lee\n free: 2027-01-16\nhost: Gone\n free: 2027-01-16\nhost: Same"
  )
  retyped = start
    + "host: New\nhost: MS  LEE\n away: 2027-01-23\nhost: Same\nhost: Mr Kim\n# free: 2026-01-16"
  expect revision_of(before, retyped, "2027-01-19").notices.lost_free_lines == ["MS  LEE", "Mr Kim"]
}
