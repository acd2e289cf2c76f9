// What `--packs` prints, for a new plan and for a revision.

import markup
import server/scenarios { CommandResult, read_file, run_command, write_file }
import /src/classes { full_opening, opening, two_offers }
import /src/main { revise, saved_page, with_class }
import /src/page
import /src/reading { planned }
import /src/saved { Saved }

const bowl = "job: Fill the food bowl\n  gap: 1 day\n  uses: hamster mix, 10 g"
const water = "job: Change the water\n  gap: 1 day"
const two_hosts = "host: Priya Patel\nhost: Tom Okafor"

// A class whose last job is to clean the cage each week.
fn cleaning_class(last_day: Str, before: Str, hosts: Str = two_hosts) -> Text {
  """
    {full_opening("2027-01-11", last_day)}
    {before}
    job: Clean the cage
      gap: 7 days
      last done: 2027-01-07
      big cleaning: yes
      uses: paper bedding, 12 litres
      uses: bath sand, 150 g
    child: Amara
    child: Ben
    child: Chloe
    {hosts}

    """
}

// Expects this output with --packs, and without it the same pages and exit code, and no packs.
fn check_packs(class: Str, stdout: Str, exit_code: u8 = 0) {
  with_class(class, () => {
    expect run_command("plan class.txt --packs") == CommandResult { exit_code, stdout }
    expect run_command("plan class.txt --packs --out pages") == CommandResult { exit_code, stdout }
    expect run_command("plan class.txt --out plain")
      == CommandResult { exit_code, stdout: stdout.cut_text("Pack for ").0 }

    // plan.json has each letter word for word.
    for name in ["index.html", "charts.html", "plan.json"] {
      expect read_file("plain/{name}") == saved_page(name)
    }
  })
}

test "a supply that two jobs share is packed for the one that comes up" with scenarios {
  scoop = "job: Scoop wet bedding\n  gap: 2 days\n  uses: paper bedding, 500 ml"
  class = cleaning_class("2027-01-25", "{bowl}\n{water}\n{scoop}")
  output = """
    Care plan for Biscuit, Mon 11 Jan 2027 to Mon 25 Jan 2027

    Out of class                        Days  Host
    Sat 16 Jan 2027 to Sun 17 Jan 2027     2  Priya Patel
    Sat 23 Jan 2027 to Sun 24 Jan 2027     2  Tom Okafor

    Ms Rivera has the school days. Nothing is arranged after Mon 25 Jan 2027.
    Pack for Sat 16 Jan 2027 to Sun 17 Jan 2027: hamster mix, 4 × 10 g; paper bedding, 2 × 500 ml.
    Pack for Sat 23 Jan 2027 to Sun 24 Jan 2027: hamster mix, 4 × 10 g; paper bedding, 2 × 500 ml.

    """
  check_packs(class, output)
}

test "a cleaning that falls in a long stay keeps its portion and its spare" with scenarios {
  class = cleaning_class("2027-02-01", "closed: 2027-01-18 to 2027-01-22\n{bowl}")
  output = """
    Care plan for Biscuit, Mon 11 Jan 2027 to Mon 1 Feb 2027

    Out of class                        Days  Host
    Sat 16 Jan 2027 to Sun 24 Jan 2027     9  Priya Patel
    Sat 30 Jan 2027 to Sun 31 Jan 2027     2  Tom Okafor

    Ms Rivera has the school days. Nothing is arranged after Mon 1 Feb 2027.
    Pack for Sat 16 Jan 2027 to Sun 24 Jan 2027: hamster mix, 11 × 10 g; paper bedding, 2 × 12 litres; bath sand, 2 × 150 g.
    Pack for Sat 30 Jan 2027 to Sun 31 Jan 2027: hamster mix, 4 × 10 g.

    """
  check_packs(class, output)
}

test "in a shared break, only the family that cleans the cage packs for it" with scenarios {
  hosts = """
    host: Priya Patel
      free: 2027-01-16 to 2027-01-17
    host: Tom Okafor
      free: 2027-01-18 to 2027-01-24
    """
  class = cleaning_class("2027-01-25", "closed: 2027-01-18 to 2027-01-22\n{bowl}", hosts)
  output = """
    Care plan for Biscuit, Mon 11 Jan 2027 to Mon 25 Jan 2027

    Out of class                        Days  Host
    Sat 16 Jan 2027 to Sun 17 Jan 2027     2  Priya Patel
    Mon 18 Jan 2027 to Sun 24 Jan 2027     7  Tom Okafor

    Ms Rivera has the school days. Nothing is arranged after Mon 25 Jan 2027.
    Pack for Sat 16 Jan 2027 to Sun 17 Jan 2027: hamster mix, 4 × 10 g.
    Pack for Mon 18 Jan 2027 to Sun 24 Jan 2027: hamster mix, 9 × 10 g; paper bedding, 2 × 12 litres; bath sand, 2 × 150 g.

    """
  check_packs(class, output)
}

test "an uncovered stay has a pack's line like any other" with scenarios {
  jobs = """
    job: Give a treat
      gap: 1 day
      uses: mealworm, 1
    job: Give fresh vegetables
      gap: 2 days
      uses: cucumber, 7.5 g
    """
  class = cleaning_class("2027-01-25", jobs, "host: Priya Patel\n  away: 2027-01-23 to 2027-01-24")
    .replace("reserve: 2 days", "reserve: 3 days")
  output = """
    Care plan for Biscuit, Mon 11 Jan 2027 to Mon 25 Jan 2027

    Out of class                        Days  Host
    Sat 16 Jan 2027 to Sun 17 Jan 2027     2  Priya Patel
    Sat 23 Jan 2027 to Sun 24 Jan 2027     2  UNCOVERED

    UNCOVERED: Sat 23 Jan 2027 to Sun 24 Jan 2027. No host is free then.
    Ms Rivera has the school days. Nothing is arranged after Mon 25 Jan 2027.
    Pack for Sat 16 Jan 2027 to Sun 17 Jan 2027: mealworm, 5 × 1; cucumber, 3 × 7.5 g.
    Pack for Sat 23 Jan 2027 to Sun 24 Jan 2027: mealworm, 5 × 1; cucumber, 3 × 7.5 g.

    """
  check_packs(class, output, exit_code: 1)
}

test "each of a job's supplies is packed in full, and no note is taken for one" with scenarios {
  pack = "hamster mix, 4 × 10 g; sunflower seeds, 4 × 5 g; paper bedding, 2 × 1 lb 4 oz."
  output = """
    Care plan for Biscuit, Mon 11 Jan 2027 to Mon 1 Feb 2027

    Out of class                        Days  Host
    Sat 16 Jan 2027 to Sun 17 Jan 2027     2  Priya Patel
    Sat 23 Jan 2027 to Sun 24 Jan 2027     2  Tom Okafor
    Sat 30 Jan 2027 to Sun 31 Jan 2027     2  UNCOVERED

    UNCOVERED: Sat 30 Jan 2027 to Sun 31 Jan 2027. No host is free then.
    Ms Rivera has the school days. Nothing is arranged after Mon 1 Feb 2027.
    Pack for Sat 16 Jan 2027 to Sun 17 Jan 2027: {pack}
    Pack for Sat 23 Jan 2027 to Sun 24 Jan 2027: {pack}
    Pack for Sat 30 Jan 2027 to Sun 31 Jan 2027: {pack}

    """
  check_packs(two_offers, output, exit_code: 1)
}

test "a stay may need no supplies" with scenarios {
  class =
    cleaning_class("2027-01-15", "closed: 2027-01-13\n{water}").replace("2027-01-07", "2027-01-05")
  output = """
    Care plan for Biscuit, Mon 11 Jan 2027 to Fri 15 Jan 2027

    Out of class     Days  Host
    Wed 13 Jan 2027     1  Priya Patel

    Ms Rivera has the school days. Nothing is arranged after Fri 15 Jan 2027.
    Pack for Wed 13 Jan 2027: no supplies.

    """
  check_packs(class, output)
}

test "a plan with no stays has no pack's line" with scenarios {
  output = """
    Care plan for Biscuit, Mon 11 Jan 2027 to Fri 15 Jan 2027

    Ms Rivera has the school days. Nothing is arranged after Fri 15 Jan 2027.

    """
  check_packs(cleaning_class("2027-01-15", bowl), output)
}

test "with no reserve there are no spares, in a week that starts on Sunday" with scenarios {
  class = """
    {opening("2027-01-10", "2027-01-24", reserve: "0 days")}
    school days: Mon, Tue, Wed, Thu, Sun
    closed: 2026-01-15
    job: Feed
      gap: 1 days
      uses: hamster mix, 7.5 g
    job: Give a chew
      gap: 3 days
      uses: chew stick, 1
    job: Clean the cage
      gap: 7 days
      last done: 2027-01-09
      big cleaning: yes
      uses: paper bedding, 12 litres
    job: Health check
      gap: 7 days
      adults only: yes
    child: Amara
      excused from: Clean the cage
    child: Ben
      excused from: Give a chew
      excused from: Clean the cage
    host: Priya Patel
    host: Tom Okafor

    """
  stdout = """
    Care plan for Biscuit, Sun 10 Jan 2027 to Sun 24 Jan 2027

    Out of class                        Days  Host
    Fri 15 Jan 2027 to Sat 16 Jan 2027     2  Priya Patel
    Fri 22 Jan 2027 to Sat 23 Jan 2027     2  Tom Okafor

    No child may do "Clean the cage", so it goes to Ms Rivera.
    Ms Rivera has the school days. Nothing is arranged after Sun 24 Jan 2027.
    Pack for Fri 15 Jan 2027 to Sat 16 Jan 2027: hamster mix, 2 × 7.5 g; chew stick, 1 × 1.
    Pack for Fri 22 Jan 2027 to Sat 23 Jan 2027: hamster mix, 2 × 7.5 g; chew stick, 1 × 1.

    """
  stderr = "class.txt: line 7: warning: a date here is outside the plan. Check its year\n"
  with_class(class, () => {
    expect run_command("plan class.txt --packs") == CommandResult { stdout, stderr }
  })
}

const three_weekends = """
  Care plan for Biscuit, Mon 11 Jan 2027 to Mon 1 Feb 2027

  Out of class                        Days  Host
  Sat 16 Jan 2027 to Sun 17 Jan 2027     2  Priya Patel
  Sat 23 Jan 2027 to Sun 24 Jan 2027     2  Tom Okafor
  Sat 30 Jan 2027 to Sun 31 Jan 2027     2  Priya Patel

  Ms Rivera has the school days. Nothing is arranged after Mon 1 Feb 2027.

  """

test "a revision ends with the packs from its date" with scenarios {
  class = cleaning_class("2027-02-01", bowl)
  ending = """
    Send the letter to Tom Okafor for Sat 23 Jan 2027 to Sun 24 Jan 2027.
    Send the letter to Priya Patel for Sat 30 Jan 2027 to Sun 31 Jan 2027.
    Pack for Sat 23 Jan 2027 to Sun 24 Jan 2027: hamster mix, 4 × 12 g.
    Pack for Sat 30 Jan 2027 to Sun 31 Jan 2027: hamster mix, 4 × 12 g.

    """
  with_class(class, () => {
    expect run_command("plan class.txt --out spring") == CommandResult { stdout: three_weekends }
    bigger = class.replace("10 g", "12 g")
    expect revise(bigger, "spring --from 2027-01-19 --out plain")
      == CommandResult { stdout: three_weekends + ending.cut_text("Pack for ").0 }
    expect revise(bigger, "spring --from 2027-01-19 --out spring --packs")
      == CommandResult { stdout: three_weekends + ending }
    for name in ["index.html", "charts.html", "plan.json"] {
      expect read_file("spring/{name}") == read_file("plain/{name}")
    }

    expect revise(bigger, "spring --from 2027-02-01 --packs").stdout
      == three_weekends + "No letter or chart has changed.\n"
  })
}

// Before unused supplies were left out, a weekend's letter had these rows too.
fn with_unused_supplies(letter: Str) -> Text {
  rows: Html = """
    <tr><td>{page.tick} paper bedding<small>Clean the cage</small></td>
    <td><b>1 × 12 litres</b></td><td>0</td>
    <td>1</td><td>12 litres</td></tr>
    <tr><td>{page.tick} bath sand<small>Clean the cage</small></td>
    <td><b>1 × 150 g</b></td><td>0</td>
    <td>1</td><td>150 g</td></tr>

    """
  letter.replace("</table>\n<h2>About", "{rows.text()}</table>\n<h2>About")
}

test "a letter saved with unused supplies stays if it's past, or else is sent again"
    with scenarios {
  class = cleaning_class("2027-02-01", bowl)
  var old_save = Saved(planned(class))
  for edit letter in old_save.diary.letters { letter.page = with_unused_supplies(letter.page) }
  ending = """
    Send the letter to Priya Patel for Sat 30 Jan 2027 to Sun 31 Jan 2027.
    Pack for Sat 30 Jan 2027 to Sun 31 Jan 2027: hamster mix, 4 × 10 g.

    """
  with_class(class, () => {
    write_file("spring/plan.json", old_save.encode())
    expect revise(class, "spring --from 2027-01-25 --out pages --packs")
      == CommandResult { stdout: three_weekends + ending }
    expect saved_page("letter-2027-01-23.html") == old_save.diary.letters[1].page
    expect saved_page("letter-2027-01-23.html").contains("1 × 150 g")
    expect not saved_page("letter-2027-01-30.html").contains("1 × 150 g")
  })
}
