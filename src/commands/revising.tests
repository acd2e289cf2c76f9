// What `revise` keeps and changes as a term goes on, and what it refuses.

import server/scenarios { CommandResult, read_file, run_command, write_file }
import /src/classes { full_opening }
import /src/main { revise, with_class }

const spring_term = """
  {full_opening("2027-01-11", "2027-03-01")}
  closed: 2027-02-15 to 2027-02-19
  job: Fill the food bowl
    gap: 1 day
    uses: hamster mix, 10 g
  job: Clean the cage
    gap: 7 days
    last done: 2027-01-07
    big cleaning: yes
    uses: paper bedding, 12 litres
  child: Amara
  child: Ben
  child: Chloe
  child: Dev
  host: Priya Patel
    away: 2027-02-18 to 2027-02-21
  host: Tom Okafor
    away: 2027-02-13 to 2027-02-16
  host: Mei Chen
    away: 2027-02-13 to 2027-02-16
  host: Sam Reed
    away: 2027-02-13 to 2027-02-21

  """

fn priya_cancels() -> Text {
  spring_term.replace(
    "2027-02-18 to 2027-02-21",
    "2027-02-18 to 2027-02-21, 2027-01-23 to 2027-01-24",
  )
}

fn tom_leaves() -> Text {
  priya_cancels().replace("host: Tom Okafor\n  away: 2027-02-13 to 2027-02-16\n", "")
}

// What's printed for the term, with these hosts on 23 January and 18 February.
fn spring_summary(january_host: Str, february_host: Str) -> Text {
  """
    Care plan for Biscuit, Mon 11 Jan 2027 to Mon 1 Mar 2027

    Out of class                        Days  Host
    Sat 16 Jan 2027 to Sun 17 Jan 2027     2  Sam Reed
    Sat 23 Jan 2027 to Sun 24 Jan 2027     2  {january_host}
    Sat 30 Jan 2027 to Sun 31 Jan 2027     2  Tom Okafor
    Sat 6 Feb 2027 to Sun 7 Feb 2027       2  Mei Chen
    Sat 13 Feb 2027 to Wed 17 Feb 2027     5  Priya Patel
    Thu 18 Feb 2027 to Sun 21 Feb 2027     4  {february_host}
    Sat 27 Feb 2027 to Sun 28 Feb 2027     2  Sam Reed

    Ms Rivera has the school days. Nothing is arranged after Mon 1 Mar 2027.

    """
}

// Runs the scene with the term planned in spring/.
fn with_spring(scene: fn()) {
  with_class(spring_term, () => {
    expect run_command("plan class.txt --out spring").exit_code == 0
    scene()
  })
}

// Runs the scene with later/ holding the plan from after Priya cancelled and Tom left.
fn with_later(scene: fn()) {
  with_spring(() => {
    expect revise(priya_cancels(), "spring --from 2027-01-19 --out spring").exit_code == 0
    expect revise(tom_leaves(), "spring --from 2027-02-03 --out later").exit_code == 0
    scene()
  })
}

test "before any change, four families share the term" with scenarios {
  with_class(spring_term, () => {
    expect run_command("plan class.txt --out spring")
      == CommandResult { stdout: spring_summary("Priya Patel", "Tom Okafor") }
  })
}

test "a new family doesn't take a break that still works" with scenarios {
  with_spring(() => {
    offer = spring_term.replace("host: Priya", "host: Nina Silva\nhost: Priya")
    expect revise(offer, "spring --from 2027-01-19") == CommandResult {
      stdout: spring_summary("Priya Patel", "Tom Okafor") + "No letter or chart has changed.\n",
    }
  })
}

test "a change made to a page by hand doesn't count, and is lost with --out" with scenarios {
  with_spring(() => {
    letter = read_file("spring/letter-2027-01-23.html") else panic("the letter wasn't saved")
    write_file("spring/letter-2027-01-23.html", letter + "<p>Bring a coat.</p>")
    expect revise(spring_term, "spring --from 2027-01-19 --out spring") == CommandResult {
      stdout: spring_summary("Priya Patel", "Tom Okafor") + "No letter or chart has changed.\n",
    }

    expect read_file("spring/letter-2027-01-23.html") == letter
  })
}

test "a cancelled weekend moves no other host, and only --out saves it" with scenarios {
  to_do = """
    Withdraw the letter to Priya Patel for Sat 23 Jan 2027 to Sun 24 Jan 2027.
    Send the letter to Mei Chen for Sat 23 Jan 2027 to Sun 24 Jan 2027.
    Print the chart for Mon 18 Jan 2027 to Sun 24 Jan 2027.

    """
  with_spring(() => {
    expected = CommandResult { stdout: spring_summary("Mei Chen", "Tom Okafor") + to_do }
    expect revise(priya_cancels(), "spring --from 2027-01-19") == expected
    expect revise(priya_cancels(), "spring --from 2027-01-19 --out spring") == expected
    expect to_do.lines().all(line => (read_file("spring/index.html") else "").contains(line))
    expect (read_file("spring/letter-2027-01-23.html") else "").contains("Dear Mei Chen,")
    expect revise(priya_cancels(), "spring --from 2027-01-19").stdout
      == spring_summary("Mei Chen", "Tom Okafor") + "No letter or chart has changed.\n"
  })
}

test "when a host leaves, the family that shared their break gets a new letter too" with scenarios {
  to_do = """
    Withdraw the letter to Tom Okafor for Thu 18 Feb 2027 to Sun 21 Feb 2027.
    Send the letter to Priya Patel for Sat 13 Feb 2027 to Wed 17 Feb 2027.
    Send the letter to Mei Chen for Thu 18 Feb 2027 to Sun 21 Feb 2027.

    """
  with_spring(() => {
    expect revise(priya_cancels(), "spring --from 2027-01-19 --out spring").exit_code == 0
    expect revise(tom_leaves(), "spring --from 2027-02-03 --out later")
      == CommandResult { stdout: spring_summary("Mei Chen", "Mei Chen") + to_do }
  })
}

test "a host who has left keeps their past stay and its letter" with scenarios {
  with_later(() => {
    expect read_file("later/letter-2027-01-30.html") == read_file("spring/letter-2027-01-30.html")
    expect (read_file("later/letter-2027-01-30.html") else "").contains("Dear Tom Okafor,")
    expect (read_file("spring/letter-2027-02-18.html") else "").contains("Dear Tom Okafor,")
  })
}

test "a weekend that a snow day makes longer stays with its family" with scenarios {
  snow = tom_leaves().replace("2027-02-15 to 2027-02-19", "2027-02-15 to 2027-02-19, 2027-02-08")
  stdout = """
    Care plan for Biscuit, Mon 11 Jan 2027 to Mon 1 Mar 2027

    Out of class                        Days  Host
    Sat 16 Jan 2027 to Sun 17 Jan 2027     2  Sam Reed
    Sat 23 Jan 2027 to Sun 24 Jan 2027     2  Mei Chen
    Sat 30 Jan 2027 to Sun 31 Jan 2027     2  Tom Okafor
    Sat 6 Feb 2027 to Mon 8 Feb 2027       3  Mei Chen
    Sat 13 Feb 2027 to Wed 17 Feb 2027     5  Priya Patel
    Thu 18 Feb 2027 to Sun 21 Feb 2027     4  Mei Chen
    Sat 27 Feb 2027 to Sun 28 Feb 2027     2  Sam Reed

    Ms Rivera has the school days. Nothing is arranged after Mon 1 Mar 2027.
    Withdraw the letter to Mei Chen for Sat 6 Feb 2027 to Sun 7 Feb 2027.
    Send the letter to Mei Chen for Sat 6 Feb 2027 to Mon 8 Feb 2027.
    Print the chart for Mon 8 Feb 2027 to Sun 14 Feb 2027.
    Print the chart for Mon 22 Feb 2027 to Sun 28 Feb 2027.

    """
  with_later(() => {
    expect revise(snow, "later --from 2027-02-05") == CommandResult { stdout }
  })
}

test "a new child and a shorter gap change the charts and letters from then on" with scenarios {
  joins = tom_leaves()
    .replace("gap: 7 days\n  last done: 2027-01-07", "gap: 3 days")
    .replace("child: Dev", "child: Dev\nchild: Zara")
  to_do = """
    Send the letter to Sam Reed for Sat 27 Feb 2027 to Sun 28 Feb 2027.
    Print the chart for Mon 22 Feb 2027 to Sun 28 Feb 2027.
    Print the chart for Mon 1 Mar 2027.

    """
  with_later(() => {
    expect revise(joins, "later --from 2027-02-23")
      == CommandResult { stdout: spring_summary("Mei Chen", "Mei Chen") + to_do }
  })
}

test "a weekend that nobody can now take is uncovered, until it's in the past" with scenarios {
  nobody = tom_leaves().replace("  away: ", "  away: 2027-02-27 to 2027-02-28, ")
  with_later(() => {
    expect revise(nobody, "later --from 2027-02-22 --out later") == CommandResult {
      exit_code: 1,
      stdout: """
        Care plan for Biscuit, Mon 11 Jan 2027 to Mon 1 Mar 2027

        Out of class                        Days  Host
        Sat 16 Jan 2027 to Sun 17 Jan 2027     2  Sam Reed
        Sat 23 Jan 2027 to Sun 24 Jan 2027     2  Mei Chen
        Sat 30 Jan 2027 to Sun 31 Jan 2027     2  Tom Okafor
        Sat 6 Feb 2027 to Sun 7 Feb 2027       2  Mei Chen
        Sat 13 Feb 2027 to Wed 17 Feb 2027     5  Priya Patel
        Thu 18 Feb 2027 to Sun 21 Feb 2027     4  Mei Chen
        Sat 27 Feb 2027 to Sun 28 Feb 2027     2  UNCOVERED

        UNCOVERED: Sat 27 Feb 2027 to Sun 28 Feb 2027. No host is free then.
        Ms Rivera has the school days. Nothing is arranged after Mon 1 Mar 2027.
        Withdraw the letter to Sam Reed for Sat 27 Feb 2027 to Sun 28 Feb 2027.
        Print the letter for the uncovered stay of Sat 27 Feb 2027 to Sun 28 Feb 2027.
        Print the chart for Mon 22 Feb 2027 to Sun 28 Feb 2027.

        """,
    }

    result = revise(nobody, "later --from 2027-03-01")
    expect result.exit_code == 0 and result.stdout.count("UNCOVERED") == 1
  })
}

test "a revision that's refused says why, and writes nothing" with scenarios {
  (class, rest, reason) = each(
    (
      tom_leaves(),
      "later --from 2027-02-16",
      "--from: Tue 16 Feb 2027 isn't a school day in changed.txt",
    ),
    (
      tom_leaves().replace("closed: 2027-02-15", "closed: 2027-02-17"),
      "later --from 2027-02-16",
      "--from: Tue 16 Feb 2027 isn't a school day in the saved plan",
    ),
    (
      tom_leaves().replace("2027-01-11", "2027-01-12"),
      "later --from 2027-02-03",
      "changed.txt: the first day has changed. The saved plan's is Mon 11 Jan 2027",
    ),
    (
      tom_leaves(),
      "none --from 2027-02-03",
      "none: there's no readable plan here: plan.json: no such file or folder",
    ),
    (
      tom_leaves(),
      "cut --from 2027-02-03",
      "cut: there's no readable plan here: plan.json is damaged, or is from a later version",
    ),
    (
      tom_leaves() + "pet",
      "later --from 2027-02-03",
      "changed.txt: line 26: expected a colon, as in \"pet: Biscuit\"",
    ),
  )
  with_later(() => {
    before = read_file("later/plan.json") else panic("the plan wasn't saved")
    write_file("cut/plan.json", before.first_bytes(999))
    expect revise(class, "{rest} --out later")
      == CommandResult { exit_code: 2, stderr: "{reason}\n" }
    expect read_file("later/plan.json") == before
  })
}
