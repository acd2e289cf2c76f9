// What the teacher has to do about the letters and charts that a revision has changed.

import ./charts
import ./diary { Chart, Dates, Diary, Letter }
import ./names { as_seen }

// Whether both letters are to one host, for the same days.
fn is_same_stay(a: Letter, b: Letter) -> Bool {
  a.dates == b.dates and a.host.map(name => as_seen(name)) == b.host.map(name => as_seen(name))
}

// A week's first day never moves, since the plan's can't. Its last day can.
fn is_same_week(a: Chart, b: Chart) -> Bool { a.dates().first == b.dates().first }

fn reads_the_same(a: Chart, b: Chart) -> Bool {
  is_same_week(a, b) and charts.sheet(a).text() == charts.sheet(b).text()
}

pub type Change =
  | withdraw(host: Text, dates: Dates)
  | send(host: Text, dates: Dates)
  | take_down(Dates)
  | print(Dates)

// Returns the changes kind by kind, each in date order.
pub fn between(before: Diary, after: Diary) -> List<Change> {
  var found = List<Change>()
  for letter in before.letters {
    host = letter.host else continue
    if not after.letters.any(other => is_same_stay(letter, other)) {
      found.push(:withdraw(host, letter.dates))
    }
  }

  for letter in after.letters {
    host = letter.host else continue
    if not before.letters.any(other => is_same_stay(letter, other) and letter.page == other.page) {
      found.push(:send(host, letter.dates))
    }
  }

  for chart in before.charts {
    if not after.charts.any(other => is_same_week(chart, other)) {
      found.push(:take_down(chart.dates()))
    }
  }

  for chart in after.charts {
    if not before.charts.any(other => reads_the_same(chart, other)) {
      found.push(:print(chart.dates()))
    }
  }

  found
}

pub fn lines(changes: [Change]) -> List<Text> {
  if changes.is_empty() { return ["No letter or chart has changed."] }
  changes.map(change => match change {
    :withdraw(host, dates) => "Withdraw the letter to {host} for {dates.describe()}."
    :send(host, dates) => "Send the letter to {host} for {dates.describe()}."
    :take_down(dates) => "Take down the chart for {dates.describe()}."
    :print(dates) => "Print the chart for {dates.describe()}."
  })
}
