// Which family `plan` chooses, when two families meet, and the warnings of days when they're away.

import server/scenarios { CommandResult, run_command }
import /src/class_file
import /src/classes { patchy_offers, small_class }
import /src/main { saved_page, with_class }

test "the teacher is warned if a host is away when they're to collect or return" with scenarios {
  trips = "away: 2027-01-11 to 2027-01-15, 2027-01-19, 2027-02-13"
  only_mei = class_file.example.replace("away: 2027-02-18", "away: 2027-01-16, 2027-02-18")
  with_class(only_mei.replace("away: 2027-02-13", trips), () => {
    result = run_command("plan class.txt")
    expect result.exit_code == 0
    expect result.stdout.contains("""
      Mei Chen is away on Fri 15 Jan 2027, but is asked to collect Biscuit from school that day.
      Mei Chen is away on Tue 19 Jan 2027, but is asked to return Biscuit to school that day.
      """)
  })
}

fn half_term(hosts: Str) -> Text {
  small_class("2027-02-12", "2027-02-22", "child: Ben\nclosed: 2027-02-15 to 2027-02-19\n{hosts}")
}

// What's printed when Priya Patel has the first five days of half term.
fn shared_half_term(next_host: Str, warnings: Str = "") -> CommandResult {
  CommandResult {
    stdout: """
      Care plan for Biscuit, Fri 12 Feb 2027 to Mon 22 Feb 2027

      Out of class                        Days  Host
      Sat 13 Feb 2027 to Wed 17 Feb 2027     5  Priya Patel
      Thu 18 Feb 2027 to Sun 21 Feb 2027     4  {next_host}

      {warnings}Ms Rivera has the school days. Nothing is arranged after Mon 22 Feb 2027.

      """,
  }
}

test "families who share a break meet on the evening before the first is away" with scenarios {
  hosts = """
    host: Priya Patel
      away: 2027-02-18 to 2027-02-28
    host: Tom Okafor
      free: 2027-02-17 to 2027-02-21
    """
  with_class(half_term(hosts), () => {
    expect run_command("plan class.txt --out pages") == shared_half_term("Tom Okafor")
    expect saved_page("letter-2027-02-13.html")
      .contains("Hand over on Wednesday 17 February 2027</b>, in the evening, to Tom Okafor.")
    expect saved_page("letter-2027-02-18.html")
      .contains("Collect on Wednesday 17 February 2027</b>, in the evening, from Priya Patel.")
  })
}

test "if the next family is away that evening, they meet in the morning" with scenarios {
  hosts = """
    host: Priya Patel
      away: 2027-02-12, 2027-02-18 to 2027-02-28
    host: Tom Okafor
      away: 2027-02-13 to 2027-02-17, 2027-02-22
    """
  warnings = """
    Priya Patel is away on Fri 12 Feb 2027, but is asked to collect Biscuit from school that day.
    Priya Patel is away on Thu 18 Feb 2027, but is asked to hand Biscuit over to Tom Okafor that day.
    Tom Okafor is away on Mon 22 Feb 2027, but is asked to return Biscuit to school that day.

    """
  with_class(half_term(hosts), () => {
    expect run_command("plan class.txt --out pages") == shared_half_term("Tom Okafor", warnings)
    expect warnings.lines().all(warning => saved_page("index.html").contains(warning))
    expect saved_page("letter-2027-02-13.html")
      .contains("Hand over on Thursday 18 February 2027</b>, in the morning, to Tom Okafor.")
    expect saved_page("letter-2027-02-18.html")
      .contains("Collect on Thursday 18 February 2027</b>, in the morning, from Priya Patel.")
  })
}

// Plans the weekends of 16 and 23 January, and expects these hosts and warnings.
fn check_weekends(hosts: Str, first: Str, second: Str, warnings: Str = "") {
  with_class(small_class("2027-01-11", "2027-01-25", "child: Ben\n{hosts}"), () => {
    expect run_command("plan class.txt --out pages") == CommandResult {
      stdout: """
        Care plan for Biscuit, Mon 11 Jan 2027 to Mon 25 Jan 2027

        Out of class                        Days  Host
        Sat 16 Jan 2027 to Sun 17 Jan 2027     2  {first}
        Sat 23 Jan 2027 to Sun 24 Jan 2027     2  {second}

        {warnings}Ms Rivera has the school days. Nothing is arranged after Mon 25 Jan 2027.

        """,
    }
  })
}

test "a family that can collect is chosen over one that's away" with scenarios {
  hosts = "host: Priya Patel\n  away: 2027-01-15\nhost: Tom Okafor"
  check_weekends(hosts, "Tom Okafor", "Priya Patel")
}

test "if all who can stay longest have a clash, the one with fewest is chosen" with scenarios {
  hosts = """
    host: Priya Patel
      away: 2027-01-15, 2027-01-18, 2027-01-25
    host: Tom Okafor
      away: 2027-01-18
    host: Mei Chen
      free: 2027-01-16
    """
  warning =
    "Tom Okafor is away on Mon 18 Jan 2027, but is asked to return Biscuit to school that day.\n"
  check_weekends(hosts, "Tom Okafor", "Tom Okafor", warning)
}

test "the rest of a break goes to a family that isn't away the evening before" with scenarios {
  hosts = """
    host: Priya Patel
      away: 2027-02-18 to 2027-02-28
    host: Tom Okafor
      away: 2027-02-13 to 2027-02-17
    host: Mei Chen
      free: 2027-02-18 to 2027-02-21
    """
  with_class(half_term(hosts), () => {
    expect run_command("plan class.txt --out pages") == shared_half_term("Mei Chen")
    expect saved_page("letter-2027-02-13.html")
      .contains("Hand over on Wednesday 17 February 2027</b>, in the evening, to Mei Chen.")
    expect saved_page("letter-2027-02-18.html")
      .contains("Collect on Wednesday 17 February 2027</b>, in the evening, from Priya Patel.")
  })
}

test "a break with some days on offer is uncovered as a whole" with scenarios {
  stdout = """
    Care plan for Biscuit, Fri 12 Feb 2027 to Mon 22 Feb 2027

    Out of class                        Days  Host
    Sat 13 Feb 2027 to Sun 21 Feb 2027     9  UNCOVERED

    UNCOVERED: Sat 13 Feb 2027 to Sun 21 Feb 2027. No host is free Tue 16 Feb 2027 or Sat 20 Feb 2027 to Sun 21 Feb 2027.
    Ms Rivera has the school days. Nothing is arranged after Mon 22 Feb 2027.

    """
  with_class(patchy_offers, () => {
    expect run_command("plan class.txt") == CommandResult { exit_code: 1, stdout }
  })
}
