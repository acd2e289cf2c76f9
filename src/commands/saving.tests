// How `--out` replaces a folder, and when it leaves one alone.

import server/scenarios {
  CommandResult, check_all_or_nothing, check_concurrent, read_file, run_command, write_file,
}
import /src/charts
import /src/class_file
import /src/classes { patchy_offers }
import /src/letters
import /src/main { with_class }
import /src/overview
import /src/reading { planned }

test "--out writes the pages, and a second run replaces them" with scenarios {
  with_class(class_file.example, () => {
    expect run_command("plan class.txt --out spring") == run_command("plan class.txt")
    expect (read_file("spring/charts.html") else "").contains("Amara")
    expect (read_file("spring/index.html") else "").contains("For Ms Rivera")

    write_file("class.txt", class_file.example.replace("Amara", "Zoe"))
    write_file("spring/.DS_Store", "")
    expect run_command("plan class.txt --out spring").exit_code == 0
    expect (read_file("spring/charts.html") else "").contains("Zoe")
  })
}

test "a folder with the teacher's own files is left alone" with scenarios {
  path = each(
    "spring/marks.txt",
    "spring/charts.html",
    "spring/plan.json",
    "spring/old/charts.html",
    "spring/Thumbs.db/marks.txt",
  )
  with_class(class_file.example, () => {
    write_file(path, "mine")
    result = run_command("plan class.txt --out spring")
    expect result.exit_code == 3 and result.stderr.contains("isn't part of a plan")
    expect read_file(path) == "mine"
  })
}

test "a plan that can't be saved exits with 3 even if it's uncovered, and writes no page"
    with scenarios {
  with_class(patchy_offers, () => {
    write_file("spring/marks.txt", "Amara 9\n")
    expect run_command("plan class.txt --out spring") == CommandResult {
      exit_code: 3,
      stderr: "spring: can't save the plan: it holds \"marks.txt\", which isn't part of a plan. Move that, or name a new folder\n",
    }

    expect read_file("spring/marks.txt") == "Amara 9\n"
    for name in ["index.html", "charts.html", "plan.json", "letter-2027-02-13.html"] {
      expect read_file("spring/{name}") is none
    }
  })
}

// Runs the scene with an old plan in spring/, and class.txt changed since.
fn with_old_plan(scene: fn()) {
  short = class_file.example.replace("last day: 2027-03-01", "last day: 2027-01-19")
  with_class(short, () => {
    write_file("old.txt", short.replace("closed: 2027-01-18", "closed: 2027-01-15"))
    expect run_command("plan old.txt --out spring").exit_code == 0
    scene()
  })
}

test "a letter for a stay that's no longer planned is removed" with scenarios {
  with_old_plan(() => {
    expect read_file("spring/letter-2027-01-15.html") is not none
    expect run_command("plan class.txt --out spring").exit_code == 0
    expect read_file("spring/letter-2027-01-15.html") is none
    expect (read_file("spring/letter-2027-01-16.html") else "").contains("Dear Priya Patel,")
  })
}

test "a folder from before there was a plan.json is replaced" with scenarios {
  with_class(class_file.example, () => {
    made = planned(class_file.example)
    write_file("spring/index.html", overview.render(made).text())
    write_file("spring/charts.html", charts.render(made).text())
    write_file("spring/letter-2027-01-16.html", letters.render(made, made.stays[0]).text())
    expect run_command("plan class.txt --out spring").exit_code == 0
    expect read_file("spring/plan.json") is not none
  })
}

test "whatever fails, the folder holds the old plan or the new one" with scenarios {
  set_time_limit(120s)
  with_old_plan(() => check_all_or_nothing("plan class.txt --out spring"))
}

test "two runs at once don't mix their pages" with scenarios {
  with_old_plan(
    () => check_concurrent("plan class.txt --out spring", "plan old.txt --out spring", busy: [
      "busy",
    ])
  )
}

test "whatever fails, a folder that's revised holds the old plan or the new one" with scenarios {
  set_time_limit(120s)
  with_old_plan(
    () => check_all_or_nothing("revise class.txt spring --from 2027-01-12 --out spring")
  )
}

test "of two revisions at once, neither undoes the other unseen" with scenarios {
  set_time_limit(120s)
  with_old_plan(() => {
    write_file("other.txt", (read_file("old.txt") else "").replace("Priya Patel", "Nina Silva"))
    check_concurrent(
      "revise class.txt spring --from 2027-01-13 --out spring",
      "revise other.txt spring --from 2027-01-12 --out spring",
      busy: ["busy"],
    )
  })
}
