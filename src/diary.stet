// A plan by names and dates. Unlike places in the teacher's lists, these still mean the same once
// the class file has changed.

import time { Date }
import ./calendar { Dates }
import ./pictures { Picture }

pub type Adult = teacher(Text) | host(Text) | nobody

// A job that's due. `child` is none if an adult does it.
pub data Task { job: Text, child: Text? }

pub data Day { date: Date, adult: Adult, tasks: List<Task> }

// A job, as it heads a row of a chart.
pub data Label { name: Text, picture: Picture }

// All that's on one week's sheet.
pub data Chart { pet: Text, rows: List<Label>, days: List<Day> } where days.size > 0

pub fn Chart.dates(self) -> Dates {
  Dates { first: @days[0].date, last: @days[@days.size - 1].date }
}

// A stay's letter, as it was written. `host` is none if the stay is uncovered.
pub data Letter {
  dates: Dates,
  host: Text?,
  clashes: List<Date>,  // The days beside the stay on which its host was away.
  page: Text,
}

pub data Diary { days: List<Day>, letters: List<Letter>, charts: List<Chart> }
  where every at in 1..days.size { time.days_between(days[at - 1].date, days[at].date) == 1 }
    and every at in 1..letters.size { letters[at - 1].dates.first < letters[at].dates.first }

// Returns all that starts before `date`. The last chart may run on past it.
pub fn Diary.before(self, date: Date) -> Diary {
  Diary {
    days: @days.filter(day => day.date < date),
    letters: @letters.filter(letter => letter.dates.first < date),
    charts: @charts.filter(chart => chart.dates().first < date),
  }
}

// Each of the first `count` letters starts after all those before it.
pub proof fn letters_are_in_order(diary: Diary, count: Int) {
  require count <= diary.letters.size
  claim every later in 0..count {
    every earlier in 0..later {
      diary.letters[earlier].dates.first < diary.letters[later].dates.first
    }
  }

  if count > 0 { letters_are_in_order(diary, count - 1) }
}
