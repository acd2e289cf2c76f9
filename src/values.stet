// Reads the values in a class file. Each reader fails with a Mistake that says what it expected.

import time { Date }
import unicode
import ./calendar { DayCount, Span, Weekday, most_days }
import ./classroom { Amount, Quantity, Supply }
import ./outline { Line }
import ./pictures { Picture }

fn date_in(line: Line, text: Str) -> Date {
  written = unicode.trim(text)
  Date.parse(written) else fail line.mistake("\"{written}\" isn't a date like 2027-02-15")
}

pub fn date(line: Line) -> Date { date_in(line, line.value) }

// Reads a list such as "2027-01-18, 2027-02-15 to 2027-02-19", as days from `start`.
pub fn spans(line: Line, start: Date) -> List<Span> {
  line.value.split(',').map(range => {
    (opening, closing) = range.cut_text(" to ")
    first = time.days_between(start, date_in(line, opening))
    last = time.days_between(start, date_in(line, closing else opening))
    if last < first {
      fail line.mistake("\"{unicode.trim(range)}\" ends before it starts")
    }

    Span { first, last }
  })
}

fn days_in(text: Str) -> Int? {
  [digits, unit] = text.words().list() else return none
  count = try Int.of(try digits.parse_digits(10))
  match unit {
    "day" | "days" => count
    "week" | "weeks" => count.checked_mul(7)
    else => none
  }
}

// Reads a length of time, such as "3 days" or "2 weeks".
pub fn days(line: Line) -> DayCount {
  count = days_in(line.value.lower_ascii())
    else fail line.mistake("expected a whole number of days or weeks, such as \"3 days\"")
  DayCount.of(count) else fail line.mistake("that's more than {most_days.with_commas()} days")
}

pub fn yes_or_no(line: Line) -> Bool {
  match line.value.lower_ascii() {
    "yes" => true
    "no" => false
    else => fail line.mistake("expected yes or no")
  }
}

pub fn picture(line: Line) -> Picture {
  names = Picture.all.map(choice => choice.name).join(", ")
  Picture.from_name(line.value.lower_ascii()) else fail line.mistake("the pictures are: {names}")
}

// Reads a list such as "Mon, Tue, Thursday".
pub fn weekdays(line: Line) -> List<Weekday> {
  line.value.split(',').map(written => {
    name = unicode.name_key(written)
    Weekday.all.first_where(day => name.size >= 3 and day.name.starts_with(name))
      else fail line.mistake("\"{unicode.trim(written)}\" isn't a day of the week")
  })
}

// Reads one portion, such as "hamster mix, 10 g" or "chew stick, 1".
pub fn supply(line: Line) -> Supply {
  // A second supply would be taken for part of the first one's unit, and be packed only once.
  if line.value.has(';') or line.value.count(",") > 1 {
    fail line.mistake(
      "each supply needs its own line, with one comma and no semicolon. Write a number without commas, as in \"bedding, 1500 ml\""
    )
  }

  mistake = line.mistake(
    "expected a supply and one portion of it, such as \"hamster mix, 7.5 g\". The number can have two decimal places, and no commas"
  )

  // In "mix 1,500 g", the comma is part of the number.
  (name, some(portion)) = line.value.cut(',') else fail mistake
  if name.bytes.last()?.is_digit() == true and portion.get(0)?.is_digit() == true { fail mistake }

  measure = unicode.trim(portion)
  end = measure.skip(0, number_characters)
  quantity = read_quantity(measure[..end]) else fail mistake
  unit = unicode.trim(measure[end..])
  if name.is_empty() or not starts_like_a_unit(unit) { fail mistake }

  amount = Amount.of(quantity)
    else fail line.mistake("a portion has to be more than 0, and at most 1,000,000")
  Supply { name: unicode.trim(name), amount, unit }
}

const number_characters = ascii_set("0123456789.")

// A third decimal place is refused even if it's 0, since many people write 1500 as "1.500".
fn read_quantity(number: Str) -> Quantity? {
  if number.cut('.').1 is some(places) and places.size > 2 { return none }
  Quantity.read(number)
}

// Anything but a letter would be more of the number, as in "1/2 cup" or "1 1/2 cups".
fn starts_like_a_unit(unit: Str) -> Bool {
  unit.char_list().first_items(1).all(char => unicode.is_letter(char))
}
