// The days that a plan covers. Everywhere else a day is a number, which counts from the plan's
// first day, so a day before the plan is negative.

import time { Date }
import zone

// No two dates are further apart than this.
pub const most_days = 3_652_424

// A length of time, in whole days.
pub type DayCount = Int where 0 <= it <= most_days

// The days from `first` to `last`, including both.
pub data Span { first: Int, last: Int } where first <= last

pub fn Span.has(self, day: Int) -> Bool { @first <= day <= @last }

pub fn Span.size(self) -> Int { @last - @first + 1 }

pub fn Span.days(self) -> List<Int> { List.filled_by(@size(), offset => @first + offset) }

pub type Weekday = monday | tuesday | wednesday | thursday | friday | saturday | sunday

pub const monday_to_friday: List<Weekday> = [:monday, :tuesday, :wednesday, :thursday, :friday]

// A plan starts and ends in class, so every break has a day to collect the hamster and a day to
// bring it back.
pub type Calendar { pub readonly first: Date, pub readonly is_open: List<Bool> }
  claim @is_open.size > 0 and @is_open[0] and @is_open[@is_open.size - 1]
  claim @first.plus_days(@is_open.size - 1) is not none

pub type CalendarError = ends_before_it_starts | starts_closed | ends_closed

// Counts from 1 for Monday, as a Date does.
spec fn weekday_number(weekday: Weekday) -> Int {
  match weekday {
    :monday => 1
    :tuesday => 2
    :wednesday => 3
    :thursday => 4
    :friday => 5
    :saturday => 6
    :sunday => 7
  }
}

// The day is in the school week, and the teacher didn't list it as closed.
spec fn has_school(first: Date, week: [Weekday], closed: [Span], day: Int) -> Bool {
  (any weekday in week {
    weekday_number(weekday) == (first.weekday() - 1 + day) % 7 + 1
  }) and every span in closed { day < span.first or day > span.last }
}

pub fn is_school_day(date: Date, day: Int, week: [Weekday], closed: [Span]) -> Bool {
  week.has(Weekday.all[date.weekday() - 1]) and not closed.any(span => span.has(day))
}

pub fn Calendar.new(first: Date, last: Date, week: [Weekday], closed: [Span]) -> Calendar {
  // The plan has every day from the first to the last, and is open on just those with school. So
  // nobody is expected in class on a day that the teacher listed as closed.
  claim if succeeds {
    result.first == first
      and result.is_open.size == time.days_between(first, last) + 1
      and every day, is_open in result.is_open { is_open == has_school(first, week, closed, day) }
  }

  // It's only refused if it ends before it starts, or if either end has no school.
  claim succeeds
    == (time.days_between(first, last) >= 0
      and has_school(first, week, closed, 0)
      and has_school(first, week, closed, time.days_between(first, last)))

  if last < first { fail CalendarError.ends_before_it_starts }

  var is_open = List<Bool>()
  for day, date in first.through(last) { is_open.push(is_school_day(date, day, week, closed)) }
  if is_open.first() != true { fail CalendarError.starts_closed }
  if is_open.last() != true { fail CalendarError.ends_closed }

  Calendar { first, is_open }
}

pub fn Calendar.size(self) -> Size { @is_open.size }

pub fn Calendar.date(self, day: Int) -> Date {
  require 0 <= day < @is_open.size
  claim time.days_between(@first, result) == day
  claim never panics

  @first.plus_days(day) else panic("every day of a plan has a date")
}

// Returns the calendar from a school day on, with that as its day 0.
pub fn Calendar.starting_on(self, day: Size) -> Calendar {
  require day < @is_open.size and @is_open[day]
  claim result.first == @date(day) and result.is_open == @is_open[day..]

  Calendar { first: @date(day), is_open: @is_open[day..] }
}

// Returns a date such as "Mon 11 Jan 2027".
pub fn short_form(date: Date) -> Text { zone.format("%a %-d %b %Y", date.start_of_day()) }

pub fn Calendar.short_date(self, day: Int) -> Text { short_form(@date(day)) }

// Returns a date such as "Monday 11 January 2027".
pub fn Calendar.long_date(self, day: Int) -> Text {
  zone.format("%A %-d %B %Y", @date(day).start_of_day())
}

// A Span by its real dates.
pub data Dates { first: Date, last: Date }

pub fn Dates.describe(self) -> Text {
  if @first == @last { return short_form(@first) }
  "{short_form(@first)} to {short_form(@last)}"
}

pub fn Dates.size(self) -> Int { time.days_between(@first, @last) + 1 }

pub fn Calendar.dates(self, span: Span) -> Dates {
  Dates { first: @date(span.first), last: @date(span.last) }
}
