fn date(text: Str) -> Date { Date.parse(text) else panic("that's a date") }

// Draws a school day as S, and a closed day as a dot.
fn drawn(first: Str, last: Str, week: [Weekday], closed: [Span]) -> Text {
  calendar = Calendar(date(first), date(last), week, closed)
  calendar.is_open.map(is_open => if is_open { "S" } else { "." }).join("")
}

test "weekends and listed days are closed" {
  closed = [Span { first: 7, last: 8 }, Span { first: 2, last: 2 }, Span { first: -9, last: -1 }]
  expect drawn("2027-01-11", "2027-01-25", monday_to_friday, closed) == "SS.SS....SSS..S"
}

test "a school can have another week" {
  expect drawn("2027-01-10", "2027-01-17", [:sunday, :monday, :thursday], []) == "SS..S..S"
}

test "a plan starts and ends on school days, in that order" {
  expect drawn("2027-01-11", "2027-01-11", monday_to_friday, []) == "S"
  expect drawn("2027-01-12", "2027-01-11", monday_to_friday, []) fails :ends_before_it_starts
  expect drawn("2027-01-10", "2027-01-11", monday_to_friday, []) fails :starts_closed
  expect drawn("2027-01-11", "2027-01-16", monday_to_friday, []) fails :ends_closed
}

test "days have real dates, across a leap day" {
  calendar = Calendar(date("2028-02-28"), date("2028-03-01"), monday_to_friday, [])
  expect calendar.long_date(1) == "Tuesday 29 February 2028"
  expect calendar.dates(Span { first: 1, last: 1 }).describe() == "Tue 29 Feb 2028"
  expect calendar.dates(Span { first: 0, last: 2 }).describe()
    == "Mon 28 Feb 2028 to Wed 1 Mar 2028"
}

expect time.days_between(date("0000-01-01"), date("9999-12-31")) == most_days
