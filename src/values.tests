import ./outline { Mistake }
import ./sketches { Hundredths, Portion }

fn line(value: Str) -> Line { Line { number: 1, key: "key", value } }

const start = Date { year: 2027, month: 1, day: 11 }

test "dates and ranges count from the first day" {
  expect spans(line("2027-01-10, 2027-01-18 to 2027-02-01"), start)
    == [Span { first: -1, last: -1 }, Span { first: 7, last: 21 }]
  expect spans(line("2027-01-19 to 2027-01-18"), start) fails Mistake {
    message: "\"2027-01-19 to 2027-01-18\" ends before it starts",
    ..,
  }

  expect spans(
    line(each("2027-02-29", "11/01/2027", "2027-01-18,", "2027-01-18 to")),
    start,
  ) fails Mistake { line: 1, .. }
}

test "a length of time is in days or weeks" {
  expect days(line("1 day")) == 1 and days(line("0 days")) == 0 and days(line("2 Weeks")) == 14
  expect days(
    line(each("3", "-1 days", "1.5 days", "12 hours", "9223372036854775807 weeks"))
  ) fails Mistake { line: 1, .. }
  expect days(line("3652425 days")) fails Mistake { message: "that's more than 3,652,424 days", .. }
}

test "yes and no are the only answers" {
  expect yes_or_no(line("Yes")) and not yes_or_no(line("no"))
  expect yes_or_no(line("maybe")) fails Mistake { line: 1, .. }
}

test "a weekday can be cut to three letters" {
  expect weekdays(line("Sun, monday,THURS")) == [:sunday, :monday, :thursday]
  expect weekdays(line(each("S", "Mon to Fri", "Mon,"))) fails Mistake { line: 1, .. }
}

test "a portion has an amount, and may have a unit" {
  expect supply(line("hamster mix, 7.5 g"))
    == Supply { name: "hamster mix", amount: 7.5, unit: "g" }
  expect supply(line("sand,200ml")) == Supply { name: "sand", amount: 200, unit: "ml" }
  expect supply(line("vitamin B12, 2 drops"))
    == Supply { name: "vitamin B12", amount: 2, unit: "drops" }
  expect supply(line("chew stick, 1")) == Supply { name: "chew stick", amount: 1 }
}

test "a portion that could be misread is refused" {
  portion = each("7,5 g", "1,000 g", "1/2 cup", "1 1/2 cups", "1½ cups", "0 g", "0.001 g", "some")
  expect supply(line("mix, {portion}")) fails Mistake { line: 1, .. }
  expect supply(line(each("mix", ", 10 g", "mix, 1000001 g"))) fails Mistake { line: 1, .. }
}

test "a number with a separator in it isn't read as a smaller one" {
  written = each("bedding 1,500 ml", "mix 7,5 g", "bedding, 1.500 ml")
  expect supply(line(written)) fails Mistake { line: 1, .. }
}

test "however a number is written, it's read as meant or refused" (hundredths: Hundredths) {
  // A small number has no thousands to separate, so each is also tried with a thousand more.
  for amount in [hundredths, hundredths + 100_000, hundredths / 100 * 100 + 100_000] {
    for after_name in [", ", ",", " "] {
      for separator in ["", ",", ".", " ", "\u{a0}", "'"] {
        for point in [".", ","] {
          whole = (amount / 100).with_commas().replace(",", separator)
          fraction = if amount % 100 == 0 { "" } else { "{point}{(amount % 100).zero_pad(2)}" }
          portion = supply(line("mix{after_name}{whole}{fraction} g")) catch _ {
            is_plain = after_name != " " and separator == "" and point == "."
            expect not is_plain or amount > 100_000_000
            continue
          }

          expect (portion.name, portion.amount.units, portion.unit) == ("mix", amount, "g")
        }
      }
    }
  }
}

// How a teacher might go on from one supply to the next.
table Joint | text: Str {
  semicolon | "; "
  tight     | ";"
  comma     | ", "
  word      | " and "
  plus      | " + "
  space     | " "
}

test "a line never has more supplies than the one that's read" (
  first: Portion,
  more: List<(Joint, Portion?)>,
) {
  var written = "mix, {first.times(1)}", count = 1
  for (joint, portion) in more {
    if portion is some(given) {
      written.add("{joint.text}seeds, {given.times(1)}")
    } else if joint is :semicolon | :tight | :comma {
      written.add("{joint.text}some hay")
    } else {
      continue  // With no comma or semicolon, it can't be told from a unit.
    }

    count += 1
  }

  only = supply(line(written)) catch mistake {
    expect count > 1 and mistake.message.starts_with("each supply needs its own line")
    return
  }

  expect count == 1
  expect (only.name, only.amount.units, only.unit)
    == ("mix", first.hundredths, first.unit.suffix.trim())
}

test "a semicolon is refused wherever it is" {
  written = "hamster mix, 1 lb 4 oz"
  expect supply(line(written)) == Supply { name: "hamster mix", amount: 1, unit: "lb 4 oz" }
  at = each(0..=written.size)
  expect supply(line("{written[..at]};{written[at..]}")) fails Mistake { line: 1, .. }
}
