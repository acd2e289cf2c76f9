// What `revise` does when the term's first or last day moves.

import server/scenarios { CommandResult, read_file, run_command }
import /src/classes { four_weekends }
import /src/main { revise, with_class }

// Runs the scene with the term planned in spring/, from 11 January to 8 February.
fn with_four_weekends(scene: fn()) {
  with_class(four_weekends(), () => {
    expect run_command("plan class.txt --out spring").exit_code == 0
    scene()
  })
}

test "before any change, each weekend goes to the family that offered it" with scenarios {
  stdout = """
    Care plan for Biscuit, Mon 11 Jan 2027 to Mon 8 Feb 2027

    Out of class                        Days  Host
    Sat 16 Jan 2027 to Sun 17 Jan 2027     2  Priya Patel
    Sat 23 Jan 2027 to Sun 24 Jan 2027     2  Tom Okafor
    Sat 30 Jan 2027 to Sun 31 Jan 2027     2  Priya Patel
    Sat 6 Feb 2027 to Sun 7 Feb 2027       2  Mei Chen

    Ms Rivera has the school days. Nothing is arranged after Mon 8 Feb 2027.

    """
  with_class(four_weekends(), () => {
    expect run_command("plan class.txt --out spring") == CommandResult { stdout }
  })
}

test "a term that ends sooner loses its later letters and charts" with scenarios {
  stdout = """
    Care plan for Biscuit, Mon 11 Jan 2027 to Fri 29 Jan 2027

    Out of class                        Days  Host
    Sat 16 Jan 2027 to Sun 17 Jan 2027     2  Priya Patel
    Sat 23 Jan 2027 to Sun 24 Jan 2027     2  Tom Okafor

    Ms Rivera has the school days. Nothing is arranged after Fri 29 Jan 2027.
    Withdraw the letter to Priya Patel for Sat 30 Jan 2027 to Sun 31 Jan 2027.
    Withdraw the letter to Mei Chen for Sat 6 Feb 2027 to Sun 7 Feb 2027.
    Take down the chart for Mon 1 Feb 2027 to Sun 7 Feb 2027.
    Take down the chart for Mon 8 Feb 2027.
    Print the chart for Mon 25 Jan 2027 to Fri 29 Jan 2027.

    """
  with_four_weekends(() => {
    result = revise(four_weekends(last_day: "2027-01-29"), "spring --from 2027-01-19")
    expect result.exit_code == 0 and result.stdout == stdout
    expect result.stderr == """
      changed.txt: line 19: warning: a date here is outside the plan. Check its year
      changed.txt: line 23: warning: a date here is outside the plan. Check its year

      """
  })
}

test "a term that ends later gets new letters, charts and packs" with scenarios {
  longer = four_weekends(last_day: "2027-02-15")
    .replace("2027-01-24", "2027-01-24, 2027-02-13 to 2027-02-14")
  stdout = """
    Care plan for Biscuit, Mon 11 Jan 2027 to Mon 15 Feb 2027

    Out of class                        Days  Host
    Sat 16 Jan 2027 to Sun 17 Jan 2027     2  Priya Patel
    Sat 23 Jan 2027 to Sun 24 Jan 2027     2  Tom Okafor
    Sat 30 Jan 2027 to Sun 31 Jan 2027     2  Priya Patel
    Sat 6 Feb 2027 to Sun 7 Feb 2027       2  Mei Chen
    Sat 13 Feb 2027 to Sun 14 Feb 2027     2  Tom Okafor

    Ms Rivera has the school days. Nothing is arranged after Mon 15 Feb 2027.
    Send the letter to Tom Okafor for Sat 13 Feb 2027 to Sun 14 Feb 2027.
    Print the chart for Mon 8 Feb 2027 to Sun 14 Feb 2027.
    Print the chart for Mon 15 Feb 2027.
    Pack for Sat 6 Feb 2027 to Sun 7 Feb 2027: hamster mix, 4 × 10 g.
    Pack for Sat 13 Feb 2027 to Sun 14 Feb 2027: hamster mix, 4 × 10 g.

    """
  with_four_weekends(() => {
    expect revise(longer, "spring --from 2027-02-02 --packs") == CommandResult { stdout }
  })
}

fn saved_files() -> List<Text> {
  post: List<Text> = ["01-16", "01-23", "01-30", "02-06"].map(day => "letter-2027-{day}.html")
  (post + ["index.html", "charts.html", "plan.json"]).map(
    name => read_file("spring/{name}") else panic("{name} wasn't saved")
  )
}

test "a term can't start on another day, and its folder is left as it was" with scenarios {
  with_four_weekends(() => {
    before = saved_files()
    expect revise(four_weekends(first_day: "2027-01-12"), "spring --from 2027-01-25 --out spring")
      == CommandResult {
        exit_code: 2,
        stderr: "changed.txt: the first day has changed. The saved plan's is Mon 11 Jan 2027\n",
      }

    expect saved_files() == before
  })
}
