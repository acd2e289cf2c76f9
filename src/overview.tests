import ./reading { planned, words_of }

const class = """
  pet: Biscuit
  teacher: Ms Rivera
  first day: 2027-01-15
  last day: 2027-01-25
  reserve: 1 day
  job: Feed
    gap: 1 day
  job: Weigh
    gap: 7 days
    adults only: yes
  job: Clean
    gap: 7 days
  child: Ada
    excused from: Clean
  child: Bo
  host: Mr Kim
    away: 2027-01-24
  """

test "the overview has the warnings, the stays and each child's turns" {
  html = render(planned(class))
  expect html.text().contains(`href="./letter-2027-01-23.html"`)
  expect words_of(html) == """
    For Ms Rivera
    Care plan for Biscuit, Fri 15 Jan 2027 to Mon 25 Jan 2027
    UNCOVERED: Sat 23 Jan 2027 to Sun 24 Jan 2027. No host is free Sun 24 Jan 2027.
    Ms Rivera has the school days. Nothing is arranged after Mon 25 Jan 2027.
    Weekly job charts
    Out of class
    Days | Host | To print |
    Sat 16 Jan 2027 to Sun 17 Jan 2027 | Mr Kim | Letter and pack |
    Sat 23 Jan 2027 to Sun 24 Jan 2027 | UNCOVERED | Letter and pack |
    Turns
    Child | Feed | Clean | In all |
    Ada | 4 | excused | 4 |
    Bo | 3 | 2 | 5 |
    """
}
