import ./classes { opening }
import ./reading { planned, revised }
import ./saved { Saved }

const class = """
  {opening("2027-01-11", "2027-01-25")}
  job: Feed
    gap: 1 day
  child: Ada
  host: Mr Kim

  """

fn listed(before: Str, after: Str, from: Str = "2027-01-18") -> Text {
  first = planned(before)
  lines(between(Saved(first).diary, Saved(revised(first, after, from)).diary)).join("\n")
}

test "a change that's only to the past is no change" {
  expect listed(class, class + " away: 2027-01-16\nclosed: 2027-01-12")
    == "No letter or chart has changed."
}

test "a plan that ends sooner has its letters withdrawn and its charts taken down" {
  expect listed(class, class.replace("2027-01-25", "2027-01-22")) == """
    Withdraw the letter to Mr Kim for Sat 23 Jan 2027 to Sun 24 Jan 2027.
    Take down the chart for Mon 25 Jan 2027.
    Print the chart for Mon 18 Jan 2027 to Fri 22 Jan 2027.
    """
}

test "a plan that ends later has new letters and charts, and a longer last week" {
  expect listed(class, class.replace("2027-01-25", "2027-02-01")) == """
    Send the letter to Mr Kim for Sat 30 Jan 2027 to Sun 31 Jan 2027.
    Print the chart for Mon 25 Jan 2027 to Sun 31 Jan 2027.
    Print the chart for Mon 1 Feb 2027.
    """
}

test "a host whose name is retyped is sent the letter again, and it isn't withdrawn" {
  expect listed(class, class.replace("Mr Kim", "Mr KIM")) == """
    Send the letter to Mr KIM for Sat 23 Jan 2027 to Sun 24 Jan 2027.
    Print the chart for Mon 18 Jan 2027 to Sun 24 Jan 2027.
    """
}

test "an uncovered stay's letter is printed again if it changes, and is never withdrawn" {
  nobody = class.replace("host: Mr Kim", "")
  expect listed(nobody, nobody) == "No letter or chart has changed."
  expect listed(nobody, nobody + "contact: The vet")
    == "Print the letter for the uncovered stay of Sat 23 Jan 2027 to Sun 24 Jan 2027."
  expect listed(nobody, class) == """
    Send the letter to Mr Kim for Sat 23 Jan 2027 to Sun 24 Jan 2027.
    Print the chart for Mon 18 Jan 2027 to Sun 24 Jan 2027.
    """
}

test "a new name for the pet leaves the earlier letters and charts alone" {
  expect listed(class, class.replace("Biscuit", "Crumb"), "2027-01-25")
    == "Print the chart for Mon 25 Jan 2027."
}

test "jobs in another order move their rows, so the later letters and charts are listed" {
  water = "job: Water\n  gap: 1 day\n"
  expect listed(class + water, class.replace("job: Feed", "{water}job: Feed")) == """
    Send the letter to Mr Kim for Sat 23 Jan 2027 to Sun 24 Jan 2027.
    Print the chart for Mon 18 Jan 2027 to Sun 24 Jan 2027.
    Print the chart for Mon 25 Jan 2027.
    """
}
