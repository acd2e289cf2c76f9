import ./class_file { example }
import ./reading { planned }

const saturday_and_sunday = Span { first: 1, last: 2 }

test "a daily job has a portion for each day of the stay and of the reserve" {
  expect count_portions(1, [true, true, true, true], saturday_and_sunday, 3, 3)
    == Portions { for_stay: 2, spare: 3 }
}

test "a job that isn't due only has a spare if the reserve reaches its deadline" {
  is_due = [true, false, false, true]
  expect count_portions(7, is_due, saturday_and_sunday, 7, 5) == Portions { for_stay: 0, spare: 1 }
  expect count_portions(7, is_due, saturday_and_sunday, 7, each(0..5)).total() == 0
}

test "a job that's due has a spare, even if the reserve ends before its next deadline" {
  expect count_portions(7, [false, true, false, false], saturday_and_sunday, 8, 2)
    == Portions { for_stay: 1, spare: 1 }
}

test "spares are rounded up" {
  expect count_portions(2, [false, true, false, true], saturday_and_sunday, 3, 3).total() == 3
}

test "a pack's line has each row of the letter's list as plain text, and no equipment" {
  made = planned(example.replace("hamster mix", "Tom's <nuts> & seeds"))
  expect line(made, made.stays[4])
    == "Pack for Sat 13 Feb 2027 to Wed 17 Feb 2027: Tom's <nuts> & seeds, 7 × 10 g; cucumber or broccoli, 3 × 1 tsp; paper bedding, 3 × 500 ml; paper bedding, 1 × 12 litres; bath sand, 1 × 150 g."
}

fn packed(supply: Supply, count: Int) -> Item {
  Item { job: 0, supply, portions: Portions { for_stay: count - 1, spare: 1 } }
}

test "parts of a unit add up exactly, and counted things have no unit" {
  expect measure(packed(Supply { name: "drops", amount: 0.1, unit: "ml" }, 3).amount(), "ml")
    == "0.3 ml"
  stick = Supply { name: "chew stick", amount: 1 }
  expect measure(packed(stick, 10).amount(), "") == "10"
}

type Lowercase = u8 where 'a' <= it <= 'z'

// Any word may change what the number means, in English or in another language.
test "a unit with an unknown word in it is never added up" (spelling: List<Lowercase>) {
  // No measure has zz in it.
  word = "zz{spelling.map(letter => "{Char(letter)}").join("")}"
  known = each("g", "cups", "fl. oz", "heaped tsp")
  for unit in [word, "{known}{word}", "{known} {word}", "{word} {known}"] {
    expect packed(Supply { name: "mix", amount: 2, unit }, 3).in_all() == "3 × 2 {unit}"
  }
}
