// What the teacher has to do about the letters and charts that a revision has changed.

import ./calendar { Dates }
import ./charts
import ./diary { Chart, Diary, Letter }
import ./names { as_seen }

// Whether both letters are to one host or to none, for the same days.
fn is_same_stay(a: Letter, b: Letter) -> Bool {
  a.dates == b.dates and a.host.map(name => as_seen(name)) == b.host.map(name => as_seen(name))
}

// A week's first day never moves, since the plan's can't. Its last day can.
fn is_same_week(a: Chart, b: Chart) -> Bool { a.dates().first == b.dates().first }

fn has_stay(diary: Diary, letter: Letter) -> Bool {
  diary.letters.any(other => is_same_stay(letter, other))
}

fn has_letter(diary: Diary, letter: Letter) -> Bool {
  diary.letters.any(other => is_same_stay(letter, other) and letter.page == other.page)
}

fn has_week(diary: Diary, chart: Chart) -> Bool {
  diary.charts.any(other => is_same_week(chart, other))
}

fn has_chart(diary: Diary, chart: Chart) -> Bool {
  diary.charts.any(
    other => is_same_week(chart, other) and charts.sheet(chart).text() == charts.sheet(other).text()
  )
}

pub type Change =
  | withdraw(host: Text, dates: Dates)
  | send(host: Text?, dates: Dates)  // `host` is none if the stay is uncovered.
  | take_down(Dates)
  | print(Dates)

spec fn is_needed(change: Change, before: Diary, after: Diary) -> Bool {
  match change {
    :withdraw(host, dates) => any letter in before.letters {
      letter.host == host and letter.dates == dates and not has_stay(after, letter)
    }
    :send(host, dates) => any letter in after.letters {
      letter.host == host and letter.dates == dates and not has_letter(before, letter)
    }
    :take_down(dates) => any chart in before.charts {
      chart.dates() == dates and not has_week(after, chart)
    }
    :print(dates) => any chart in after.charts {
      chart.dates() == dates and not has_chart(before, chart)
    }
  }
}

// Returns the changes kind by kind, each in date order.
pub fn between(before: Diary, after: Diary) -> List<Change> {
  // What changed: each letter and chart that changed is listed, except an uncovered stay's letter
  // that has gone.
  claim every letter in before.letters {
    if letter.host is some(host) and not has_stay(after, letter) {
      result.has(:withdraw(host, letter.dates))
    }
  }

  claim every letter in after.letters {
    has_letter(before, letter) or result.has(:send(letter.host, letter.dates))
  }

  claim every chart in before.charts {
    has_week(after, chart) or result.has(:take_down(chart.dates()))
  }

  claim every chart in after.charts {
    has_chart(before, chart) or result.has(:print(chart.dates()))
  }

  // No other is.
  claim every change in result { is_needed(change, before, after) }

  // If there's nothing to do, nobody is left with an old letter or none, whoever it's for.
  claim if result.is_empty() {
    every letter in after.letters {
      any sent in before.letters { sent.dates == letter.dates and sent.page == letter.page }
    }
  }

  var found = List<Change>()
  for letter in before.letters {
    host = letter.host else continue
    if not has_stay(after, letter) { found.push(:withdraw(host, letter.dates)) }
  }

  for letter in after.letters {
    if not has_letter(before, letter) { found.push(:send(letter.host, letter.dates)) }
  }

  for chart in before.charts {
    if not has_week(after, chart) { found.push(:take_down(chart.dates())) }
  }

  for chart in after.charts {
    if not has_chart(before, chart) { found.push(:print(chart.dates())) }
  }

  found
}

pub fn lines(changes: [Change]) -> List<Text> {
  if changes.is_empty() { return ["No letter or chart has changed."] }
  changes.map(change => match change {
    :withdraw(host, dates) => "Withdraw the letter to {host} for {dates.describe()}."
    :send(some(host), dates) => "Send the letter to {host} for {dates.describe()}."
    :send(none, dates) => "Print the letter for the uncovered stay of {dates.describe()}."
    :take_down(dates) => "Take down the chart for {dates.describe()}."
    :print(dates) => "Print the chart for {dates.describe()}."
  })
}
