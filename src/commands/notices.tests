// What `revise` says of changes that could pass unnoticed: a lost `free` line, a past day that's
// now closed, and a new letter for an uncovered stay.

import server/scenarios { CommandResult, read_file, run_command, write_file }
import /src/classes { four_weekends, two_offers }
import /src/main { revise, saved_page, with_class }
import /src/reading { words_in }

fn two_offers_summary(last_host: Str, warnings: Str) -> Text {
  """
    Care plan for Biscuit, Mon 11 Jan 2027 to Mon 1 Feb 2027

    Out of class                        Days  Host
    Sat 16 Jan 2027 to Sun 17 Jan 2027     2  Priya Patel
    Sat 23 Jan 2027 to Sun 24 Jan 2027     2  Tom Okafor
    Sat 30 Jan 2027 to Sun 31 Jan 2027     2  {last_host}

    {warnings}Ms Rivera has the school days. Nothing is arranged after Mon 1 Feb 2027.

    """
}

const no_third_host = "UNCOVERED: Sat 30 Jan 2027 to Sun 31 Jan 2027. No host is free then.\n"

// Runs the scene with `two_offers` planned in spring/.
fn with_two_offers(scene: fn()) {
  with_class(two_offers, () => {
    expect run_command("plan class.txt --out spring").exit_code == 1
    scene()
  })
}

fn tom_has_no_offer() -> Text { two_offers.replace("  free: 2027-01-23 to 2027-01-24\n", "") }

const toms_extra_weekend = """
  Send the letter to Tom Okafor for Sat 30 Jan 2027 to Sun 31 Jan 2027.
  Print the chart for Mon 25 Jan 2027 to Sun 31 Jan 2027.

  """

test "a host whose last free line has gone gets a warning, until that's saved" with scenarios {
  warning = "Tom Okafor no longer has a free line, so can be given any day. If they've cancelled, remove the host."
  with_two_offers(() => {
    expected = CommandResult {
      stdout: two_offers_summary("Tom Okafor", "{warning}\n") + toms_extra_weekend,
    }

    expect revise(tom_has_no_offer(), "spring --from 2027-01-19") == expected
    expect revise(tom_has_no_offer(), "spring --from 2027-01-19 --out pages") == expected
    expect words_in(saved_page("index.html")).lines().has(warning)
    expect revise(tom_has_no_offer(), "pages --from 2027-01-19").stdout
      == two_offers_summary("Tom Okafor", "") + "No letter or chart has changed.\n"
  })
}

test "a folder from before free lines were saved is revised without that warning" with scenarios {
  with_two_offers(() => {
    text = read_file("spring/plan.json") else panic("the plan wasn't saved")
    (older, rest) = text.cut_text(`,"hosts_with_free_lines":`)
    expect rest == `["Priya Patel","Tom Okafor"]}`
    write_file("spring/plan.json", older + "}")
    expect revise(tom_has_no_offer(), "spring --from 2027-01-19 --out spring")
      == CommandResult { stdout: two_offers_summary("Tom Okafor", "") + toms_extra_weekend }
  })
}

test "days before --from that are now closed get a warning, and stay as they were" with scenarios {
  closed = two_offers + "closed: 2027-01-20 to 2027-01-21, 2027-01-25"
  warnings = """
    NOT REVISED: Wed 20 Jan 2027 to Thu 21 Jan 2027. School is now closed then, and no host is arranged.
    NOT REVISED: Mon 25 Jan 2027. School is now closed then, and no host is arranged.

    """
  with_two_offers(() => {
    expect revise(closed, "spring --from 2027-01-26 --out pages") == CommandResult {
      exit_code: 1,
      stdout: two_offers_summary("UNCOVERED", no_third_host + warnings)
        + "No letter or chart has changed.\n",
    }

    expect words_in(saved_page("index.html")).contains(no_third_host + warnings)
    expect read_file("spring/plan.json") == saved_page("plan.json")

    // They're still warned of once that's saved, and don't make the plan uncovered.
    expect revise(closed, "pages --from 2027-02-01") == CommandResult {
      stdout: two_offers_summary("UNCOVERED", warnings) + "No letter or chart has changed.\n",
    }
  })
}

test "an uncovered stay's letter is listed if it reads differently" with scenarios {
  to_do = "Print the letter for the uncovered stay of Sat 30 Jan 2027 to Sun 31 Jan 2027."
  with_two_offers(() => {
    expect revise(two_offers.replace("10 g", "15 g"), "spring --from 2027-01-25 --out pages")
      == CommandResult {
        exit_code: 1,
        stdout: "{two_offers_summary("UNCOVERED", no_third_host)}{to_do}\n",
      }

    expect words_in(saved_page("index.html")).lines().has(to_do)
    expect saved_page("letter-2027-01-30.html").contains("4 × 15 g")
  })
}

test "every kind of warning comes in its place, before what there is to do" with scenarios {
  changed = four_weekends().cut_text("child:").0 + """
    closed: 2027-01-20
    child: Amara
      excused from: Clean the cage
    child: Ben
      excused from: Clean the cage
    host: Priya Patel
      free: 2027-01-16 to 2027-01-17, 2027-01-30
    host: Tom Okafor
      free: 2027-01-23 to 2027-01-24
      away: 2027-01-25
    host: Mei Chen
      away: 2027-01-30 to 2027-01-31, 2027-02-05

    """
  stdout = """
    Care plan for Biscuit, Mon 11 Jan 2027 to Mon 8 Feb 2027

    Out of class                        Days  Host
    Sat 16 Jan 2027 to Sun 17 Jan 2027     2  Priya Patel
    Sat 23 Jan 2027 to Sun 24 Jan 2027     2  Tom Okafor
    Sat 30 Jan 2027 to Sun 31 Jan 2027     2  UNCOVERED
    Sat 6 Feb 2027 to Sun 7 Feb 2027       2  Mei Chen

    UNCOVERED: Sat 30 Jan 2027 to Sun 31 Jan 2027. No host is free Sun 31 Jan 2027.
    Tom Okafor is away on Mon 25 Jan 2027, but is asked to return Biscuit to school that day.
    Mei Chen is away on Fri 5 Feb 2027, but is asked to collect Biscuit from school that day.
    No child may do "Clean the cage", so it goes to Ms Rivera.
    NOT REVISED: Wed 20 Jan 2027. School is now closed then, and no host is arranged.
    Mei Chen no longer has a free line, so can be given any day. If they've cancelled, remove the host.
    Ms Rivera has the school days. Nothing is arranged after Mon 8 Feb 2027.
    Withdraw the letter to Priya Patel for Sat 30 Jan 2027 to Sun 31 Jan 2027.
    Print the letter for the uncovered stay of Sat 30 Jan 2027 to Sun 31 Jan 2027.
    Print the chart for Mon 25 Jan 2027 to Sun 31 Jan 2027.
    Print the chart for Mon 1 Feb 2027 to Sun 7 Feb 2027.

    """
  with_class(four_weekends(), () => {
    expect run_command("plan class.txt --out spring").exit_code == 0
    expect revise(changed, "spring --from 2027-01-25") == CommandResult { exit_code: 1, stdout }
  })
}
