// These tests run the real main on a simulated machine, for a plan as a whole. Those in commands/
// do so for one subject each, with the helpers that are here.

import server/scenarios { CommandResult, read_file, run_command, write_file }
import ./reading { planned }
import ./sketches { Sketch }

pub fn with_class(text: Str, scene: fn()) {
  files: [(Str, [u8])] = [("class.txt", text)]
  scenarios.run(main, autostart: false, files: files, scene)
}

pub fn saved_page(name: Str) -> Text {
  read_file("pages/{name}") else panic("the page wasn't saved")
}

// Revises with this class as changed.txt. `rest` is the rest of the command line.
pub fn revise(class: Str, rest: Str) -> CommandResult {
  write_file("changed.txt", class)
  run_command("revise changed.txt {rest}")
}

// The example, with nobody to take the last two days of half term.
fn short_of_hosts() -> Text {
  class_file.example.replace("2027-02-17 to 2027-02-21", "2027-02-17 to 2027-02-19")
}

test "the example is planned with a host for every closed day" with scenarios {
  with_class(class_file.example, () => {
    expect run_command("example") == CommandResult { stdout: class_file.example }
    expect run_command("plan class.txt") == CommandResult {
      stdout: """
        Care plan for Biscuit, Mon 11 Jan 2027 to Mon 1 Mar 2027

        Out of class                        Days  Host
        Sat 16 Jan 2027 to Mon 18 Jan 2027     3  Mei Chen
        Sat 23 Jan 2027 to Sun 24 Jan 2027     2  Tom Okafor
        Sat 30 Jan 2027 to Sun 31 Jan 2027     2  Priya Patel
        Sat 6 Feb 2027 to Sun 7 Feb 2027       2  Priya Patel
        Sat 13 Feb 2027 to Wed 17 Feb 2027     5  Priya Patel
        Thu 18 Feb 2027 to Sun 21 Feb 2027     4  Tom Okafor
        Sat 27 Feb 2027 to Sun 28 Feb 2027     2  Mei Chen

        Ms Rivera has the school days. Nothing is arranged after Mon 1 Mar 2027.

        """,
    }
  })
}

test "each command's help says what --out and --packs mean for it" with scenarios {
  with_class("", () => {
    expect run_command("plan --help").stdout.contains("""
      --out DIR  write the pages to print in this folder, in place of an earlier plan's
        --packs    end with the supplies to pack for each stay

      """)
    expect run_command("revise --help").stdout.contains("""
      --out DIR    write the pages to print in this folder, which may be SAVED
        --packs      end with the supplies to pack for each stay from DATE

      """)
  })
}

test "an uncovered break is flagged, with the days that need an offer" with scenarios {
  with_class(short_of_hosts(), () => {
    result = run_command("plan class.txt")
    expect result.exit_code == 1
    expect result.stdout.contains("Sat 13 Feb 2027 to Sun 21 Feb 2027     9  UNCOVERED\n")
    expect result.stdout.contains(
      "UNCOVERED: Sat 13 Feb 2027 to Sun 21 Feb 2027. No host is free Sat 20 Feb 2027 to Sun 21 Feb 2027.\n"
    )
  })
}

test "a day with an offer isn't listed among those that need one" with scenarios {
  with_class(short_of_hosts().replace("2027-02-17 to 2027-02-19", "2027-02-19"), () => {
    expect run_command("plan class.txt").stdout
      .contains("No host is free Thu 18 Feb 2027 or Sat 20 Feb 2027 to Sun 21 Feb 2027.\n")
  })
}

test "a class with no children or hosts is told what's missing" with scenarios {
  with_class(class_file.example.cut_text("child:").0, () => {
    result = run_command("plan class.txt")
    expect result.exit_code == 1
    expect result.stdout.count("No host is free then.") == 6
    expect result.stdout.contains("No child may do \"Clean the cage\", so it goes to Ms Rivera.")
    expect not result.stdout.contains("Health check")
  })
}

test "the command saves and prints the pages of any class" (sketch: Sketch) with scenarios {
  set_time_limit(120s)
  made = planned(sketch.file())
  is_covered = List
    .filled_by(sketch.last_day(), day => day)
    .all(day => sketch.is_open(day) or sketch.hosts.any(host => host.is_free(day)))

  with_class(sketch.file(), () => {
    result = run_command("plan class.txt --out spring")
    expect result.exit_code == if is_covered { 0 } else { 1 }
    expect result.stdout == summary.text(made)
    expect read_file("spring/charts.html") == charts.render(made).text()
    expect saved.decode(read_file("spring/plan.json") else "") == Saved(made)
    index = read_file("spring/index.html") else ""
    expect index == overview.render(made).text()
    for stay in made.stays {
      name = "letter-{sketch.date(stay.days.first)}.html"
      expect index.contains("href=\"./{name}\"")
      expect read_file("spring/{name}") == letters.render(made, stay).text()
    }
  })
}
