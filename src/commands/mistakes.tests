// What the command says about mistakes in a class file, and what it doesn't take for one.

import server/scenarios { CommandResult, read_file, run_command }
import /src/class_file
import /src/classes { small_class }
import /src/main { saved_page, with_class }

test "a note that isn't a comment is refused, and nothing is written" with scenarios {
  (rest, line) = each(
    ("child: Ben #allergic to hay\nhost: Tom Okafor", 11),
    ("child: Ben\nhost: Tom Okafor\n  contact: 555-0122# never answers", 13),
  )
  with_class(small_class("2027-01-11", "2027-01-18", rest), () => {
    expect run_command("plan class.txt --out pages") == CommandResult {
      exit_code: 2,
      stderr: "class.txt: line {line}: to write a comment, put a space on each side of the #. Any other # needs a digit straight after it, as in \"Room #4\"\n",
    }

    expect read_file("pages/charts.html") is none
  })
}

test "a host or child commented out with a note in front is refused" with scenarios {
  (rest, line, heading) = each(
    (
      "host: Priya Patel\n  free: 2027-01-16 to 2027-01-17\n# MOVED host: Tom Okafor\n  free: 2027-01-23 to 2027-01-24",
      14,
      "host: Tom Okafor",
    ),
    ("#- left at Christmas, Child: Ben\n  excused from: Feed\nhost: Priya Patel", 12, "child: Ben"),
  )
  with_class(small_class("2027-01-11", "2027-01-25", rest), () => {
    expect run_command("plan class.txt") == CommandResult {
      exit_code: 2,
      stderr: "class.txt: line {line}: this belongs to \"{heading}\", which is commented out. Put a # before this line too, or reword the comment if it's only a note\n",
    }
  })
}

test "two supplies on one line are refused" with scenarios {
  both = "10 g{each(";", " and")} sunflower seeds, 5 g"
  class = small_class("2027-01-15", "2027-01-18", "host: Priya Patel").replace("10 g", both)
  with_class(class, () => {
    expect run_command("plan class.txt --packs") == CommandResult {
      exit_code: 2,
      stderr: "class.txt: line 9: each supply needs its own line, with one comma and no semicolon. Write a number without commas, as in \"bedding, 1500 ml\"\n",
    }
  })
}

test "a # is kept before a digit, and ignored in a comment" with scenarios {
  rest = "child: Ben # allergic, see #notes\nhost: Tom Okafor #2\ncontact: Room #4"
  with_class(small_class("2027-01-11", "2027-01-18", rest), () => {
    expect run_command("plan class.txt --out pages") == CommandResult {
      stdout: """
        Care plan for Biscuit, Mon 11 Jan 2027 to Mon 18 Jan 2027

        Out of class                        Days  Host
        Sat 16 Jan 2027 to Sun 17 Jan 2027     2  Tom Okafor #2

        Ms Rivera has the school days. Nothing is arranged after Mon 18 Jan 2027.

        """,
    }

    expect not saved_page("charts.html").contains("allergic")
    expect saved_page("letter-2027-01-16.html").contains("If you need help: Room #4")
  })
}

test "a holiday in the wrong year gets a warning" with scenarios {
  with_class(class_file.example.replace("2027-01-18", "2026-01-18"), () => {
    result = run_command("plan class.txt")
    expect result.exit_code == 0
    expect result.stderr
      == "class.txt: line 12: warning: a date here is outside the plan. Check its year\n"
  })
}

test "input that can't be used is refused with 2" with scenarios {
  with_class("pet Biscuit", () => {
    expect run_command("plan class.txt") == CommandResult {
      exit_code: 2,
      stderr: "class.txt: line 1: expected a colon, as in \"pet: Biscuit\"\n",
    }

    expect run_command("plan none")
      == CommandResult { exit_code: 2, stderr: "none: no such file or folder\n" }
    expect run_command("plan").exit_code == 2
    expect run_command("--help").stdout.contains("usage")
  })
}
