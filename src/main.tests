// These tests, and those in commands/, run the real main on a simulated machine.

import markup
import server/scenarios { CommandResult, read_file, run_command, write_file }
import ./classes { full_opening, two_offers }
import ./page
import ./reading { planned }
import ./sketches { Sketch }

pub fn with_class(text: Str, scene: fn()) {
  files: [(Str, [u8])] = [("class.txt", text)]
  scenarios.run(main, autostart: false, files: files, scene)
}

pub fn saved_page(name: Str) -> Text {
  read_file("pages/{name}") else panic("the page wasn't saved")
}

// Revises with this class as changed.txt. `rest` is the rest of the command line.
pub fn revise(class: Str, rest: Str) -> CommandResult {
  write_file("changed.txt", class)
  run_command("revise changed.txt {rest}")
}

// The example, with nobody to take the last two days of half term.
fn short_of_hosts() -> Text {
  class_file.example.replace("2027-02-17 to 2027-02-21", "2027-02-17 to 2027-02-19")
}

test "the example is planned with a host for every closed day" with scenarios {
  with_class(class_file.example, () => {
    expect run_command("example") == CommandResult { stdout: class_file.example }
    expect run_command("plan class.txt") == CommandResult {
      stdout: """
        Care plan for Biscuit, Mon 11 Jan 2027 to Mon 1 Mar 2027

        Out of class                        Days  Host
        Sat 16 Jan 2027 to Mon 18 Jan 2027     3  Mei Chen
        Sat 23 Jan 2027 to Sun 24 Jan 2027     2  Tom Okafor
        Sat 30 Jan 2027 to Sun 31 Jan 2027     2  Priya Patel
        Sat 6 Feb 2027 to Sun 7 Feb 2027       2  Priya Patel
        Sat 13 Feb 2027 to Wed 17 Feb 2027     5  Priya Patel
        Thu 18 Feb 2027 to Sun 21 Feb 2027     4  Tom Okafor
        Sat 27 Feb 2027 to Sun 28 Feb 2027     2  Mei Chen

        Ms Rivera has the school days. Nothing is arranged after Mon 1 Mar 2027.

        """,
    }
  })
}

test "an uncovered break is flagged, with the days that need an offer" with scenarios {
  with_class(short_of_hosts(), () => {
    result = run_command("plan class.txt")
    expect result.exit_code == 1
    expect result.stdout.contains("Sat 13 Feb 2027 to Sun 21 Feb 2027     9  UNCOVERED\n")
    expect result.stdout.contains(
      "UNCOVERED: Sat 13 Feb 2027 to Sun 21 Feb 2027. No host is free Sat 20 Feb 2027 to Sun 21 Feb 2027.\n"
    )
  })
}

test "a day with an offer isn't listed among those that need one" with scenarios {
  with_class(short_of_hosts().replace("2027-02-17 to 2027-02-19", "2027-02-19"), () => {
    expect run_command("plan class.txt").stdout
      .contains("No host is free Thu 18 Feb 2027 or Sat 20 Feb 2027 to Sun 21 Feb 2027.\n")
  })
}

test "a class with no children or hosts is told what's missing" with scenarios {
  with_class(class_file.example.cut_text("child:").0, () => {
    result = run_command("plan class.txt")
    expect result.exit_code == 1
    expect result.stdout.count("No host is free then.") == 6
    expect result.stdout.contains("No child may do \"Clean the cage\", so it goes to Ms Rivera.")
    expect not result.stdout.contains("Health check")
  })
}

test "the command saves and prints the pages of any class" (sketch: Sketch) with scenarios {
  set_time_limit(120s)
  made = planned(sketch.file())
  is_covered = List
    .filled_by(sketch.last_day(), day => day)
    .all(day => sketch.is_open(day) or sketch.hosts.any(host => host.is_free(day)))

  with_class(sketch.file(), () => {
    result = run_command("plan class.txt --out spring")
    expect result.exit_code == if is_covered { 0 } else { 1 }
    expect result.stdout == summary.text(made)
    expect read_file("spring/charts.html") == charts.render(made).text()
    expect saved.decode(read_file("spring/plan.json") else "") == Saved(made)
    index = read_file("spring/index.html") else ""
    expect index == overview.render(made).text()
    for stay in made.stays {
      name = "letter-{sketch.date(stay.days.first)}.html"
      expect index.contains("href=\"./{name}\"")
      expect read_file("spring/{name}") == letters.render(made, stay).text()
    }
  })
}

const bowl = "job: Fill the food bowl\n  gap: 1 day\n  uses: hamster mix, 10 g"
const water = "job: Change the water\n  gap: 1 day"
const two_hosts = "host: Priya Patel\nhost: Tom Okafor"

// A class whose last job is to clean the cage each week, for the tests of --packs.
fn cleaning_class(last_day: Str, before: Str, hosts: Str = two_hosts) -> Text {
  """
    {full_opening("2027-01-11", last_day)}
    {before}
    job: Clean the cage
      gap: 7 days
      last done: 2027-01-07
      big cleaning: yes
      uses: paper bedding, 12 litres
      uses: bath sand, 150 g
    child: Amara
    child: Ben
    child: Chloe
    {hosts}

    """
}

// Expects this output with --packs, and without it the same pages and exit code, and no packs.
fn check_packs(class: Str, stdout: Str, exit_code: u8 = 0) {
  with_class(class, () => {
    expect run_command("plan class.txt --packs") == CommandResult { exit_code, stdout }
    expect run_command("plan class.txt --packs --out pages") == CommandResult { exit_code, stdout }
    expect run_command("plan class.txt --out plain")
      == CommandResult { exit_code, stdout: stdout.cut_text("Pack for ").0 }

    // plan.json has each letter word for word.
    for name in ["index.html", "charts.html", "plan.json"] {
      expect read_file("plain/{name}") == saved_page(name)
    }
  })
}

test "a supply that two jobs share is packed for the one that comes up" with scenarios {
  scoop = "job: Scoop wet bedding\n  gap: 2 days\n  uses: paper bedding, 500 ml"
  class = cleaning_class("2027-01-25", "{bowl}\n{water}\n{scoop}")
  output = """
    Care plan for Biscuit, Mon 11 Jan 2027 to Mon 25 Jan 2027

    Out of class                        Days  Host
    Sat 16 Jan 2027 to Sun 17 Jan 2027     2  Priya Patel
    Sat 23 Jan 2027 to Sun 24 Jan 2027     2  Tom Okafor

    Ms Rivera has the school days. Nothing is arranged after Mon 25 Jan 2027.
    Pack for Sat 16 Jan 2027 to Sun 17 Jan 2027: hamster mix, 4 × 10 g; paper bedding, 2 × 500 ml.
    Pack for Sat 23 Jan 2027 to Sun 24 Jan 2027: hamster mix, 4 × 10 g; paper bedding, 2 × 500 ml.

    """
  check_packs(class, output)
}

test "a cleaning that falls in a long stay keeps its portion and its spare" with scenarios {
  class = cleaning_class("2027-02-01", "closed: 2027-01-18 to 2027-01-22\n{bowl}")
  output = """
    Care plan for Biscuit, Mon 11 Jan 2027 to Mon 1 Feb 2027

    Out of class                        Days  Host
    Sat 16 Jan 2027 to Sun 24 Jan 2027     9  Priya Patel
    Sat 30 Jan 2027 to Sun 31 Jan 2027     2  Tom Okafor

    Ms Rivera has the school days. Nothing is arranged after Mon 1 Feb 2027.
    Pack for Sat 16 Jan 2027 to Sun 24 Jan 2027: hamster mix, 11 × 10 g; paper bedding, 2 × 12 litres; bath sand, 2 × 150 g.
    Pack for Sat 30 Jan 2027 to Sun 31 Jan 2027: hamster mix, 4 × 10 g.

    """
  check_packs(class, output)
}

test "in a shared break, only the family that cleans the cage packs for it" with scenarios {
  hosts = """
    host: Priya Patel
      free: 2027-01-16 to 2027-01-17
    host: Tom Okafor
      free: 2027-01-18 to 2027-01-24
    """
  class = cleaning_class("2027-01-25", "closed: 2027-01-18 to 2027-01-22\n{bowl}", hosts)
  output = """
    Care plan for Biscuit, Mon 11 Jan 2027 to Mon 25 Jan 2027

    Out of class                        Days  Host
    Sat 16 Jan 2027 to Sun 17 Jan 2027     2  Priya Patel
    Mon 18 Jan 2027 to Sun 24 Jan 2027     7  Tom Okafor

    Ms Rivera has the school days. Nothing is arranged after Mon 25 Jan 2027.
    Pack for Sat 16 Jan 2027 to Sun 17 Jan 2027: hamster mix, 4 × 10 g.
    Pack for Mon 18 Jan 2027 to Sun 24 Jan 2027: hamster mix, 9 × 10 g; paper bedding, 2 × 12 litres; bath sand, 2 × 150 g.

    """
  check_packs(class, output)
}

test "an uncovered stay has a pack's line like any other" with scenarios {
  jobs = """
    job: Give a treat
      gap: 1 day
      uses: mealworm, 1
    job: Give fresh vegetables
      gap: 2 days
      uses: cucumber, 7.5 g
    """
  class = cleaning_class("2027-01-25", jobs, "host: Priya Patel\n  away: 2027-01-23 to 2027-01-24")
    .replace("reserve: 2 days", "reserve: 3 days")
  output = """
    Care plan for Biscuit, Mon 11 Jan 2027 to Mon 25 Jan 2027

    Out of class                        Days  Host
    Sat 16 Jan 2027 to Sun 17 Jan 2027     2  Priya Patel
    Sat 23 Jan 2027 to Sun 24 Jan 2027     2  UNCOVERED

    UNCOVERED: Sat 23 Jan 2027 to Sun 24 Jan 2027. No host is free then.
    Ms Rivera has the school days. Nothing is arranged after Mon 25 Jan 2027.
    Pack for Sat 16 Jan 2027 to Sun 17 Jan 2027: mealworm, 5 × 1; cucumber, 3 × 7.5 g.
    Pack for Sat 23 Jan 2027 to Sun 24 Jan 2027: mealworm, 5 × 1; cucumber, 3 × 7.5 g.

    """
  check_packs(class, output, exit_code: 1)
}

test "each of a job's supplies is packed in full, and no note is taken for one" with scenarios {
  pack = "hamster mix, 4 × 10 g; sunflower seeds, 4 × 5 g; paper bedding, 2 × 1 lb 4 oz."
  output = """
    Care plan for Biscuit, Mon 11 Jan 2027 to Mon 1 Feb 2027

    Out of class                        Days  Host
    Sat 16 Jan 2027 to Sun 17 Jan 2027     2  Priya Patel
    Sat 23 Jan 2027 to Sun 24 Jan 2027     2  Tom Okafor
    Sat 30 Jan 2027 to Sun 31 Jan 2027     2  UNCOVERED

    UNCOVERED: Sat 30 Jan 2027 to Sun 31 Jan 2027. No host is free then.
    Ms Rivera has the school days. Nothing is arranged after Mon 1 Feb 2027.
    Pack for Sat 16 Jan 2027 to Sun 17 Jan 2027: {pack}
    Pack for Sat 23 Jan 2027 to Sun 24 Jan 2027: {pack}
    Pack for Sat 30 Jan 2027 to Sun 31 Jan 2027: {pack}

    """
  check_packs(two_offers, output, exit_code: 1)
}

test "a stay may need no supplies" with scenarios {
  class =
    cleaning_class("2027-01-15", "closed: 2027-01-13\n{water}").replace("2027-01-07", "2027-01-05")
  output = """
    Care plan for Biscuit, Mon 11 Jan 2027 to Fri 15 Jan 2027

    Out of class     Days  Host
    Wed 13 Jan 2027     1  Priya Patel

    Ms Rivera has the school days. Nothing is arranged after Fri 15 Jan 2027.
    Pack for Wed 13 Jan 2027: no supplies.

    """
  check_packs(class, output)
}

test "a plan with no stays has no pack's line" with scenarios {
  output = """
    Care plan for Biscuit, Mon 11 Jan 2027 to Fri 15 Jan 2027

    Ms Rivera has the school days. Nothing is arranged after Fri 15 Jan 2027.

    """
  check_packs(cleaning_class("2027-01-15", bowl), output)
}

const three_weekends = """
  Care plan for Biscuit, Mon 11 Jan 2027 to Mon 1 Feb 2027

  Out of class                        Days  Host
  Sat 16 Jan 2027 to Sun 17 Jan 2027     2  Priya Patel
  Sat 23 Jan 2027 to Sun 24 Jan 2027     2  Tom Okafor
  Sat 30 Jan 2027 to Sun 31 Jan 2027     2  Priya Patel

  Ms Rivera has the school days. Nothing is arranged after Mon 1 Feb 2027.

  """

test "a revision ends with the packs from its date" with scenarios {
  class = cleaning_class("2027-02-01", bowl)
  ending = """
    Send the letter to Tom Okafor for Sat 23 Jan 2027 to Sun 24 Jan 2027.
    Send the letter to Priya Patel for Sat 30 Jan 2027 to Sun 31 Jan 2027.
    Pack for Sat 23 Jan 2027 to Sun 24 Jan 2027: hamster mix, 4 × 12 g.
    Pack for Sat 30 Jan 2027 to Sun 31 Jan 2027: hamster mix, 4 × 12 g.

    """
  with_class(class, () => {
    expect run_command("plan class.txt --out spring") == CommandResult { stdout: three_weekends }
    bigger = class.replace("10 g", "12 g")
    expect revise(bigger, "spring --from 2027-01-19 --out plain")
      == CommandResult { stdout: three_weekends + ending.cut_text("Pack for ").0 }
    expect revise(bigger, "spring --from 2027-01-19 --out spring --packs")
      == CommandResult { stdout: three_weekends + ending }
    for name in ["index.html", "charts.html", "plan.json"] {
      expect read_file("spring/{name}") == read_file("plain/{name}")
    }

    expect revise(bigger, "spring --from 2027-02-01 --packs").stdout
      == three_weekends + "No letter or chart has changed.\n"
  })
}

// Before unused supplies were left out, a weekend's letter had these rows too.
fn with_unused_supplies(letter: Str) -> Text {
  rows: Html = """
    <tr><td>{page.tick} paper bedding<small>Clean the cage</small></td>
    <td><b>1 × 12 litres</b></td><td>0</td>
    <td>1</td><td>12 litres</td></tr>
    <tr><td>{page.tick} bath sand<small>Clean the cage</small></td>
    <td><b>1 × 150 g</b></td><td>0</td>
    <td>1</td><td>150 g</td></tr>

    """
  letter.replace("</table>\n<h2>About", "{rows.text()}</table>\n<h2>About")
}

test "a letter saved with unused supplies stays if it's past, or else is sent again"
    with scenarios {
  class = cleaning_class("2027-02-01", bowl)
  var earlier = Saved(planned(class))
  for edit letter in earlier.diary.letters { letter.page = with_unused_supplies(letter.page) }
  ending = """
    Send the letter to Priya Patel for Sat 30 Jan 2027 to Sun 31 Jan 2027.
    Pack for Sat 30 Jan 2027 to Sun 31 Jan 2027: hamster mix, 4 × 10 g.

    """
  with_class(class, () => {
    write_file("spring/plan.json", earlier.encode())
    expect revise(class, "spring --from 2027-01-25 --out pages --packs")
      == CommandResult { stdout: three_weekends + ending }
    expect saved_page("letter-2027-01-23.html") == earlier.diary.letters[1].page
    expect saved_page("letter-2027-01-23.html").contains("1 × 150 g")
    expect not saved_page("letter-2027-01-30.html").contains("1 × 150 g")
  })
}
