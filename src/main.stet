// pet-calendar example
// pet-calendar plan FILE [--out DIR] [--packs]
// pet-calendar revise FILE SAVED --from DATE [--out DIR] [--packs]

import cli
import error
import io
import time { Date }
import ./calendar { short_form }
import ./changes
import ./charts
import ./class_file
import ./classroom { Classroom }
import ./diary
import ./folder { Document }
import ./letters
import ./outline { Mistake }
import ./overview
import ./packs
import ./plan { Plan }
import ./revision { Notices, Refusal }
import ./saved { Saved }
import ./summary

// Plans the care of a class hamster, in school and at home.
data Options { command: Command }

type Command =
  | example                       // print a class file to start from
  | plan(file: cli.File, Output)  // say who has the hamster on the days when school is closed
  // change a saved plan from a date, and keep what still works
  | revise(file: cli.File, saved: cli.File, Revising)

data Output {
  out: cli.File?,  // write the pages to print in this folder, in place of an earlier plan's
  packs: Bool,     // end with the supplies to pack for each stay
}

// An option's comment is its help, so `revise` declares Output's two again to word them its own
// way.
data Revising {
  from: Date,      // the first school day that may change, such as 2027-01-19
  out: cli.File?,  // write the pages to print in this folder, which may be SAVED
  packs: Bool,     // end with the supplies to pack for each stay from DATE
}

Options is cli.Cli { command as "COMMAND" }
Output is cli.Cli { out as "--out DIR" }
Revising is cli.Cli { from as "--from DATE", out as "--out DIR" }

fn Revising.output(self) -> Output { Output { out: @out, packs: @packs } }

table Outcome | exit_code: u8 {
  done        | 0
  uncovered   | 1
  bad_input   | 2
  not_written | 3
}

data Failure { outcome: Outcome, message: Text }

fn located(file: cli.File, mistake: Mistake) -> Text {
  place = if mistake.line is some(number) { "{file}: line {number}" } else { "{file}" }
  "{place}: {mistake.message}"
}

fn read_class(file: cli.File) -> Classroom {
  {
    lines = outline.read(io.read_text(file.path()))
    class = class_file.read(lines)
    for warning in class_file.stray_dates(lines, class.calendar) {
      io.print_error(located(file, warning))
    }

    class
  } catch e {
    message = match e {
      Mistake(mistake) => located(file, mistake)
      io.Error(cause) => "{file}: {cause.reason}"
    }

    fail Failure { outcome: :bad_input, message }
  }
}

fn read_saved(source: cli.File) -> Saved {
  text = io.read_text("{source.path()}/{folder.saved_name}") catch e {
    fail Failure {
      outcome: :bad_input,
      message: "{source}: there's no readable plan here: {folder.saved_name}: {e.reason}",
    }
  }

  saved.decode(text) else fail Failure {
    outcome: :bad_input,
    message: "{source}: there's no readable plan here: {folder.saved_name} is damaged, or is from a later version",
  }
}

// The plan that a revision read from `source`, and the one that's to follow it.
data Succession { source: cli.File, before: Saved, after: Saved }

// A plan that's ready to be saved and printed. Only a revision has more than the plan itself.
type Draft {
  plan: Plan,
  notices: Notices = Notices {},
  to_do: List<Text> = [],
  succession: Succession? = none,
}
  claim if @succession is some(succession) { saved.has_letters_of(succession.after, @plan) }

fn plan_afresh(file: cli.File) -> Draft { Draft { plan: Plan(read_class(file)) } }

fn explained(refusal: Refusal, file: cli.File, before: Saved, from: Date) -> Text {
  match refusal {
    :first_day_changed => "{file}: the first day has changed. The saved plan's is {short_form(before.diary.days[0].date)}"
    :no_school_in_class_file => "--from: {short_form(from)} isn't a school day in {file}"
    :no_school_in_saved_plan => "--from: {short_form(from)} isn't a school day in the saved plan"
  }
}

fn revise_saved(file: cli.File, source: cli.File, from: Date) -> Draft {
  before = read_saved(source)
  class = read_class(file)
  made = revision.revise(class, before, from) catch refusal {
    fail Failure { outcome: :bad_input, message: explained(refusal, file, before, from) }
  }

  after = Saved(made.plan)
  to_do = changes.lines(changes.between(before.diary, after.diary))
  Draft {
    plan: take made.plan,
    notices: take made.notices,
    to_do,
    succession: Succession { source, before, after },
  }
}

// `record` is the plan as it's to be saved.
fn documents(draft: Draft, record: Saved) -> List<Document> {
  proved require saved.has_letters_of(record, draft.plan)
  spec made = draft.plan
  spec past_letters = made.carryover.past.letters

  // The files that every plan has come first, then the past letters, and then one for each stay.
  spec fixed = [folder.overview_name, folder.charts_name, folder.saved_name]
  claim result.size == fixed.size + past_letters.size + made.stays.size
  claim every at, name in fixed { result[at].name == name }

  // Stays: each one's letter is saved under the date on which the stay starts.
  claim every at, stay in made.stays {
    page = result[fixed.size + past_letters.size + at]
    page.name == folder.letter_name(made.class.calendar.date(stay.days.first))
      and page.contents == letters.render(made, stay).text()
  }

  // The past: each of its letters is saved again word for word.
  claim every at, letter in past_letters {
    result[fixed.size + at].name == folder.letter_name(letter.dates.first)
      and result[fixed.size + at].contents == letter.page
  }

  // No page is saved over another.
  claim every later, page in result {
    every earlier in 0..later { result[earlier].name != page.name }
  }

  var pages: List<Document> = [
    Document {
      name: folder.overview_name,
      contents: overview.render(draft.plan, draft.notices, draft.to_do).into_text(),
    },
    Document { name: folder.charts_name, contents: charts.render(draft.plan).into_text() },
    Document { name: folder.saved_name, contents: record.encode() },
  ]

  proof diary.letters_are_in_order(record.diary, record.diary.letters.size)
  for letter in record.diary.letters {
    pages.push(Document { name: folder.letter_name(letter.dates.first), contents: letter.page })
  }

  pages
}

// Another run changed the saved plan while this one was revising it.
data Overtaken {}

fn check_not_overtaken(draft: Draft) {
  succession = draft.succession else return
  still_holds = (read_saved(succession.source) == succession.before) catch _ { false }
  if not still_holds { fail Overtaken {} }
}

fn write_pages(draft: Draft, out: cli.File) {
  pages = match draft.succession {
    some(succession) => documents(draft, succession.after)
    none => documents(draft, Saved(draft.plan))
  }

  folder.save(out.path(), pages, () => check_not_overtaken(draft)) catch e {
    reason = match e {
      Overtaken(_) => "another run was busy with the saved plan. Try again"
      folder.NotOurs(found) =>
        "it holds \"{found.name}\", which isn't part of a plan. Move that, or name a new folder"
      io.Error(cause) => "{cause.reason}"
      error.Error(cause) => "{cause}"
    }

    fail Failure { outcome: :not_written, message: "{out}: can't save the plan: {reason}" }
  }
}

fn print(text: Str) {
  io.with_stdout(add => add(text)) catch e {
    fail Failure { outcome: :not_written, message: "the output is incomplete: {e.reason}" }
  }
}

// Saves and prints a plan, whether it's new or revised.
fn deliver(draft: Draft, output: Output) -> Outcome {
  if output.out is some(out) { write_pages(draft, out) }
  print(summary.text(draft.plan, draft.notices) + draft.to_do.map(line => "{line}\n").join(""))
  if output.packs { print(packs.lines(draft.plan)) }
  if draft.plan.is_covered() { :done } else { :uncovered }
}

fn run(command: Command) -> Outcome {
  // A plan only exits with 0 if every day has an adult, and with 1 if one doesn't.
  claim if succeeds and command is :plan(_, _) {
    any plan_afresh(_) returned draft {
      result == if draft.plan.keepers.has(:nobody) { Outcome.uncovered } else { Outcome.done }
    }
  }

  // So does a revision, whose plan has just the days from the date.
  claim if succeeds and command is :revise(_, _, _) {
    any revise_saved(_, _, _) returned draft {
      result == if draft.plan.keepers.has(:nobody) { Outcome.uncovered } else { Outcome.done }
    }
  }

  // A revision writes nothing if it's refused, or without --out.
  claim if command is :revise(_, _, options) and options.out is none { folder.save never called }
  claim before write_pages(_, _) {
    plan_afresh(_) returned _ or revise_saved(_, _, _) returned _
  }

  // Files are only changed by way of the check for the teacher's own.
  claim never uses files except [io.read_text, folder.save]

  match command {
    :example => {
      print(class_file.example)
      :done
    }
    :plan(file, output) => deliver(plan_afresh(file), output)
    :revise(file, source, options) =>
      deliver(revise_saved(file, source, options.from), options.output())
  }
}

fn main() -> u8 {
  options = cli.read<Options>("pet-calendar") catch e { return cli.report(e) }
  outcome = run(options.command) catch failure {
    io.print_error(failure.message)
    failure.outcome
  }

  outcome.exit_code
}
