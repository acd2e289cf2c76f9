import ./class_file { example }
import ./classes { opening }
import ./reading { planned, revised, words_of }

const class = """
  {opening("2027-01-14", "2027-01-18")}
  job: Feed
    gap: 1 day
  job: Weigh
    gap: 7 days
    adults only: yes
  child: Ada
  child: Bo

  """

test "a chart names who does each job, and the adult for each day" {
  expect words_of(render(planned(class + "host: Mr Kim"))) == """
    Who is helping Biscuit?
    Thu 14 Jan 2027 to Sun 17 Jan 2027
    Job | Thursday 14 January | Friday 15 January | Saturday 16 January | Sunday 17 January |
    Feed | Ada O | Bo O | at home | at home |
    Weigh | Ms Rivera O | | | |
    Grown-up in charge | Ms Rivera | Ms Rivera | Mr Kim | Mr Kim |
    Who is helping Biscuit?
    Mon 18 Jan 2027
    Job | Monday 18 January |
    Feed | Ada O |
    Grown-up in charge | Ms Rivera |
    """
}

test "a day with no adult is flagged" {
  words = words_of(render(planned(class)))
  expect words.contains("Feed | Ada O | Bo O | Who? | Who? |")
  expect words.contains("Grown-up in charge | Ms Rivera | Ms Rivera | UNCOVERED | UNCOVERED |")
}

test "a week with no school has no chart" {
  words = words_of(render(planned(example)))
  expect words.count("Who is helping") == 7 and not words.contains("15 February")
}

test "a chart keeps to excuses, and shows no contact details" {
  words = words_of(render(planned(example)))
  expect words.contains("Ben") and not words.contains("Finn") and not words.contains("555-")
  for row in words.lines() {
    if row.starts_with("Clean") or row.starts_with("Scoop") { expect not row.contains("Ben") }
  }
}

test "a name can't add markup" {
  html = render(planned(class.replace("Ada", "<script>")))
  expect html.text().contains("&lt;script&gt;") and not html.text().contains("<script")
}

test "a chart that's revised in mid-week keeps its earlier days, whoever and whatever has gone" {
  changed = class
    .replace("Ms Rivera", "Mr Cho")
    .replace("child: Ada", "")
    .replace("job: Feed", "job: Water")
  expect words_of(render(revised(planned(class), changed, "2027-01-15"))).starts_with("""
    Who is helping Biscuit?
    Thu 14 Jan 2027 to Sun 17 Jan 2027
    Job | Thursday 14 January | Friday 15 January | Saturday 16 January | Sunday 17 January |
    Feed | Ada O | | | |
    Water | | Bo O | Who? | Who? |
    Weigh | Ms Rivera O | | | |
    Grown-up in charge | Ms Rivera | Mr Cho | UNCOVERED | UNCOVERED |
    """)
}

test "dropping a job that's done for the week leaves that week's chart as it was" {
  without = class.replace("job: Weigh\n  gap: 7 days\n  adults only: yes\n", "")
  expect list(revised(planned(class), without, "2027-01-15")) == list(planned(class))
}
