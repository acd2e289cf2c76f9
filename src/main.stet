// pet-calendar example
// pet-calendar plan FILE [--out DIR] [--packs]
// pet-calendar revise FILE SAVED --from DATE [--out DIR] [--packs]

import cli
import error
import io
import time { Date }
import ./calendar { short_form }
import ./changes
import ./charts
import ./class_file
import ./classroom { Classroom }
import ./diary
import ./folder { Document }
import ./letters
import ./outline { Mistake }
import ./overview
import ./plan { Plan }
import ./revision { Notices, Revision }
import ./saved { Saved }
import ./summary

// Plans the care of a class hamster, in school and at home.
data Options { command: Command }

type Command =
  | example                       // print a class file to start from
  | plan(file: cli.File, Output)  // say who has the hamster on the days when school is closed
  // change a saved plan from a date, and keep what still works
  | revise(file: cli.File, saved: cli.File, Revising)

data Output {
  out: cli.File?,  // write the pages to print in this folder, in place of an earlier plan's
  packs: Bool,     // end with the supplies to pack for each stay
}

data Revising {
  from: Date,      // the first school day that may change, such as 2027-01-19
  out: cli.File?,  // write the pages to print in this folder, which may be SAVED
  packs: Bool,     // end with the supplies to pack for each stay from DATE
}

Options is cli.Cli { command as "COMMAND" }
Output is cli.Cli { out as "--out DIR" }
Revising is cli.Cli { from as "--from DATE", out as "--out DIR" }

table Outcome | exit_code: u8 {
  done        | 0
  uncovered   | 1
  bad_input   | 2
  not_written | 3
}

data Failure { outcome: Outcome, message: Text }

fn located(file: cli.File, mistake: Mistake) -> Text {
  place = if mistake.line is some(number) { "{file}: line {number}" } else { "{file}" }
  "{place}: {mistake.message}"
}

fn read_class(file: cli.File) -> Classroom {
  {
    lines = outline.read(io.read_text(file.path()))
    class = class_file.read(lines)
    for warning in class_file.stray_dates(lines, class.calendar) {
      io.print_error(located(file, warning))
    }

    class
  } catch e {
    message = match e {
      Mistake(mistake) => located(file, mistake)
      io.Error(cause) => "{file}: {cause.reason}"
    }

    fail Failure { outcome: :bad_input, message }
  }
}

fn read_plan(file: cli.File) -> Plan { Plan(read_class(file)) }

fn read_saved(source: cli.File) -> Saved {
  text = io.read_text("{source.path()}/{folder.saved_name}") catch e {
    fail Failure {
      outcome: :bad_input,
      message: "{source}: there's no readable plan here: {folder.saved_name}: {e.reason}",
    }
  }

  saved.decode(text) else fail Failure {
    outcome: :bad_input,
    message: "{source}: there's no readable plan here: {folder.saved_name} is damaged, or is from a later version",
  }
}

fn read_revision(file: cli.File, before: Saved, from: Date) -> Revision {
  class = read_class(file)
  revision.revise(class, before, from) catch refusal {
    message = match refusal {
      :first_day_changed => "{file}: the first day has changed. The saved plan's is {short_form(before.diary.days[0].date)}"
      :no_school_in_class_file => "--from: {short_form(from)} isn't a school day in {file}"
      :no_school_in_saved_plan => "--from: {short_form(from)} isn't a school day in the saved plan"
    }

    fail Failure { outcome: :bad_input, message }
  }
}

fn documents(made: Plan, notices: Notices, to_do: [Text]) -> List<Document> {
  // Each stay's letter is saved under the date on which the stay starts.
  claim result.size == 3 + made.carryover.past.letters.size + made.stays.size
  claim every at, stay in made.stays {
    page = result[3 + made.carryover.past.letters.size + at]
    page.name == folder.letter_name(made.class.calendar.date(stay.days.first))
      and page.contents == letters.render(made, stay).text()
  }

  // A past letter is saved again word for word.
  claim every at, letter in made.carryover.past.letters {
    result[3 + at].name == folder.letter_name(letter.dates.first)
      and result[3 + at].contents == letter.page
  }

  // No page is saved over another.
  claim every later, page in result {
    every earlier in 0..later { result[earlier].name != page.name }
  }

  record = Saved(made)
  var pages: List<Document> = [
    Document {
      name: folder.overview_name,
      contents: overview.render(made, notices, to_do).into_text(),
    },
    Document { name: folder.charts_name, contents: charts.render(made).into_text() },
    Document { name: folder.saved_name, contents: record.encode() },
  ]

  proof diary.letters_are_in_order(record.diary, record.diary.letters.size)
  for letter in record.diary.letters {
    pages.push(Document { name: folder.letter_name(letter.dates.first), contents: letter.page })
  }

  pages
}

// Another run changed the saved plan while this one was revising it.
data Overtaken {}

fn still_holds(source: cli.File, before: Saved) -> Bool {
  (read_saved(source) == before) catch _ { false }
}

fn write_pages(
  made: Plan,
  notices: Notices,
  to_do: [Text],
  out: cli.File,
  is_current: fn() -> Bool,
) {
  folder.save(out.path(), documents(made, notices, to_do), () => if not is_current() {
    fail Overtaken {}
  }) catch e {
    reason = match e {
      Overtaken(_) => "another run was busy with the saved plan. Try again"
      folder.NotOurs(found) =>
        "it holds \"{found.name}\", which isn't part of a plan. Move that, or name a new folder"
      io.Error(cause) => "{cause.reason}"
      error.Error(cause) => "{cause}"
    }

    fail Failure { outcome: :not_written, message: "{out}: can't save the plan: {reason}" }
  }
}

fn print(text: Str) {
  io.with_stdout(add => add(text)) catch e {
    fail Failure { outcome: :not_written, message: "the output is incomplete: {e.reason}" }
  }
}

fn run(command: Command) -> Outcome {
  // A plan only exits with 0 if every day has an adult, and with 1 if one doesn't.
  claim if succeeds and command is :plan(_, _) {
    any read_plan(_) returned made {
      result == if made.keepers.has(:nobody) { Outcome.uncovered } else { Outcome.done }
    }
  }

  // So does a revision, whose plan has just the days from the date.
  claim if succeeds and command is :revise(_, _, _) {
    any read_revision(_, _, _) returned made {
      result == if made.plan.keepers.has(:nobody) { Outcome.uncovered } else { Outcome.done }
    }
  }

  // A revision writes nothing if it's refused, or without --out.
  claim if command is :revise(_, _, options) and options.out is none { folder.save never called }
  claim before write_pages(_, _, _, _, _) {
    read_plan(_) returned _ or read_revision(_, _, _) returned _
  }

  // Files are only changed by way of the check for the teacher's own.
  claim never uses files except [io.read_text, folder.save]

  match command {
    :example => {
      print(class_file.example)
      :done
    }
    :plan(file, output) => {
      made = read_plan(file)
      if output.out is some(out) { write_pages(made, Notices {}, [], out, () => true) }
      print(summary.text(made))
      if output.packs { print(summary.packs(made)) }
      if made.is_covered() { :done } else { :uncovered }
    }
    :revise(file, source, options) => {
      before = read_saved(source)
      Revision { plan: made, notices } = read_revision(file, before, options.from)
      to_do = changes.lines(changes.between(before.diary, Saved(made).diary))
      if options.out is some(out) {
        write_pages(made, notices, to_do, out, () => still_holds(source, before))
      }

      print(summary.text(made, notices) + to_do.join("\n") + "\n")
      if options.packs { print(summary.packs(made)) }
      if made.is_covered() { :done } else { :uncovered }
    }
  }
}

fn main() -> u8 {
  options = cli.read<Options>("pet-calendar") catch e { return cli.report(e) }
  outcome = run(options.command) catch failure {
    io.print_error(failure.message)
    failure.outcome
  }

  outcome.exit_code
}
