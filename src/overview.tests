import ./classes { opening }
import ./reading { planned, revision_of, words_of }

const class = """
  {opening("2027-01-15", "2027-01-25")}
  job: Feed
    gap: 1 day
  job: Weigh
    gap: 7 days
    adults only: yes
  job: Clean
    gap: 7 days
  child: Ada
    excused from: Clean
  child: Bo
  host: Mr Kim
    away: 2027-01-24
  """

test "the overview has the warnings, the stays and each child's turns" {
  html = render(planned(class))
  expect html.text().contains(`href="./letter-2027-01-23.html"`)
  expect words_of(html) == """
    For Ms Rivera
    Care plan for Biscuit, Fri 15 Jan 2027 to Mon 25 Jan 2027
    UNCOVERED: Sat 23 Jan 2027 to Sun 24 Jan 2027. No host is free Sun 24 Jan 2027.
    Ms Rivera has the school days. Nothing is arranged after Mon 25 Jan 2027.
    Weekly job charts
    Out of class
    Days | Host | To print |
    Sat 16 Jan 2027 to Sun 17 Jan 2027 | Mr Kim | Letter and pack |
    Sat 23 Jan 2027 to Sun 24 Jan 2027 | UNCOVERED | Letter and pack |
    Turns
    Child | Feed | Clean | In all |
    Ada | 4 | excused | 4 |
    Bo | 3 | 2 | 5 |
    """
}

test "after a revision it has the past stays and real turns, but only warnings from then on" {
  changed = class
    .replace("2027-01-25", "2027-01-26")
    .replace("job: Clean", "job: Scrub")
    .replace("from: Clean", "from: Feed")
    .replace("child: Bo", "child: Cy")
  made = revision_of(planned(class), changed, "2027-01-25")
  expect words_of(render(made.plan, made.notices)) == """
    For Ms Rivera
    Care plan for Biscuit, Fri 15 Jan 2027 to Tue 26 Jan 2027
    Ms Rivera has the school days. Nothing is arranged after Tue 26 Jan 2027.
    Weekly job charts
    Out of class
    Days | Host | To print |
    Sat 16 Jan 2027 to Sun 17 Jan 2027 | Mr Kim | Letter and pack |
    Sat 23 Jan 2027 to Sun 24 Jan 2027 | UNCOVERED | Letter and pack |
    Turns
    Child | Feed | Scrub | Clean | In all |
    Ada | 4, now excused | 1 | 0 | 5 |
    Cy | 2 | 0 | 0 | 2 |
    Bo | 2 | 0 | 2 | 4 |
    """
}

fn warnings_after(changed: Str, from: Str) -> List<Text> {
  made = revision_of(planned(class), changed, from)
  summary.warnings(made.plan, made.notices)
}

test "the teacher is warned if a past host is away on the day that they're to return" {
  changed = class.replace("away: 2027-01-24", "away: 2027-01-15 to 2027-01-18")
  warning = "Mr Kim is away on Mon 18 Jan 2027, but is asked to return Biscuit to school that day."
  expect warnings_after(changed, "2027-01-18") == [warning]
  expect warnings_after(changed, "2027-01-19").is_empty()
}

test "a past host is warned of as they're now spelled and listed, and not once they've left" {
  others = class.cut_text("host:").0 + "host: Ms Lee\n  away: 2027-01-18\n"
  retyped = others + "host: MR  KIM\n  away: 2027-01-18"
  warning = "MR  KIM is away on Mon 18 Jan 2027, but is asked to return Biscuit to school that day."
  expect warnings_after(retyped, "2027-01-18") == [warning]
  expect warnings_after(others, "2027-01-18").is_empty()
}
