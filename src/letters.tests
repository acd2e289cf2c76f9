import ./class_file { example }
import ./classes { opening }
import ./reading { planned, words_of }

fn letter(class: Str, stay: Size) -> Text {
  made = planned(class)
  words_of(render(made, made.stays[stay]))
}

test "a letter has the dates, the jobs that are due and the pack" {
  expect letter(example, 0) == """
    Biscuit is coming to stay
    Sat 16 Jan 2027 to Mon 18 Jan 2027
    Dear Mei Chen,
    Thank you for looking after Biscuit for 3 days.
    Collect on Friday 15 January 2027, from school at the end of the day.
    Return on Tuesday 19 January 2027, to school in the morning, with any portions that are left.
    Jobs to do
    Each circle is a job for that day. Tick it when it's done.
    Day | Fill the food bowl | Change the water | Give fresh vegetables | Scoop wet bedding | Clean the cage | Health check |
    Sat 16 Jan 2027 | O | O | | | | |
    Sun 17 Jan 2027 | O | O | O | O | | |
    Mon 18 Jan 2027 | O | O | | | | O |
    What to pack
    The spare portions last 2 more days, in case the stay runs over.
    Item | Portions | For the stay | Spare | In all |
    O hamster mix Fill the food bowl | 5 × 10 g | 3 | 2 | 50 g |
    O cucumber or broccoli Give fresh vegetables | 2 × 1 tsp | 1 | 1 | 2 tsp |
    O paper bedding Scoop wet bedding | 2 × 500 ml | 1 | 1 | 1000 ml |
    O Cage, with its wheel and hideout |
    O Water bottle and food bowl |
    O Travel carrier |
    About the jobs
    Job | How | If the stay runs over |
    Fill the food bowl | Use 10 g of hamster mix. | Tue 19 Jan 2027, then every day |
    Change the water | Tap the spout to check that water comes out. | Tue 19 Jan 2027, then every day |
    Give fresh vegetables | Use 1 tsp of cucumber or broccoli. Take out any that's left from last time. | Wed 20 Jan 2027, then every 3 days |
    Scoop wet bedding | Use 500 ml of paper bedding. | Tue 19 Jan 2027, then every 2 days |
    Clean the cage | Use 12 litres of paper bedding. Use 150 g of bath sand. Put Biscuit in the carrier first, and keep a handful of the old nest. | Thu 21 Jan 2027, then every 7 days |
    Health check | Adults only. Look for bright eyes, a dry tail and even teeth. | Mon 25 Jan 2027, then every 7 days |
    If you need help: Ms Rivera, 555-0100
    If you need help: Oak Street Vets, 555-0199
    With thanks from Ms Rivera and the class
    """
}

test "two hosts who share a break are told the same day and time for the handover" {
  expect letter(example, 4)
    .contains("Hand over on Wednesday 17 February 2027, in the evening, to Tom Okafor (555-0122).")
  expect letter(example, 5)
    .contains("Collect on Wednesday 17 February 2027, in the evening, from Priya Patel (555-0111).")
  expect letter(example, 5).contains("Return on Monday 22 February 2027, to school")
}

test "an uncovered stay has a letter and a pack for whoever steps in" {
  words = letter(example.cut_text("host:").0, 4)
  expect words.contains("UNCOVERED") and words.contains("Dear ___")
  expect words.contains("11 × 10 g | 9 | 2 | 110 g")
}

test "a job that would only fall due if the stay ran over keeps its spare" {
  words = letter(example, 2)
  expect words.contains("Sat 30 Jan 2027 to Sun 31 Jan 2027")
  expect words.contains("| Mon 1 Feb 2027, then every 3 days |")
  expect words.contains(
    "O cucumber or broccoli Give fresh vegetables | 1 × 1 tsp | 0 | 1 | 1 tsp |"
  )
}

// The class cleans the cage on the Thursday before Tom's weekend, and again four days after it.
test "the cleaning is packed for just if the reserve reaches it" {
  days = each(0..8)
  words = letter(example.replace("reserve: 2 days", "reserve: {days} days"), 1)
  expect words.contains("O paper bedding Clean the cage | 1 × 12 litres | 0 | 1 |") == (days >= 4)
  expect words.contains("O bath sand Clean the cage | 1 × 150 g | 0 | 1 |") == (days >= 4)
  expect words.contains("O paper bedding Scoop wet bedding |")
}

test "with no reserve, a supply that isn't needed isn't packed" {
  words = letter(example.replace("reserve: 2 days", "reserve: 0 days"), 0)
  expect words.contains("There are no spare portions.")
    and words.contains("3 × 10 g | 3 | 0 | 30 g")
  expect not words.contains("O bath sand")
}

test "a portion with more of its amount in the unit isn't added up short" {
  portion = each("1 lb 4 oz", "1kg500g", "1 to 2 tsp", "1 and a half cups", "1 cup ½")
  words = letter(example.replace("hamster mix, 10 g", "hamster mix, {portion}"), 0)
  printed = portion.replace("1kg", "1 kg")
  expect words.contains("| 5 × {printed} | 3 | 2 | 5 × {printed} |")
}

test "a portion that gives a size, or has more after its measure, isn't added up" {
  portion = each("1 inch cube", "5 cm square", "1 and half", "10 g daily")
  words = letter(example.replace("hamster mix, 10 g", "hamster mix, {portion}"), 0)
  expect words.contains("| 5 × {portion} | 3 | 2 | 5 × {portion} |")
}

test "a common measure is added up, however it's written" {
  unit = each("fl. oz", "mL", "level teaspoons", "Tbsp.")
  words = letter(example.replace("hamster mix, 10 g", "hamster mix, 1.5 {unit}"), 0)
  expect words.contains("| 5 × 1.5 {unit} | 3 | 2 | 7.5 {unit} |")
}

test "a portion of something that's counted has no unit" {
  expect portion_of(Supply { name: "chew stick", amount: 1 }) == "1 × chew stick"
}

test "a job that next falls due after the last of all dates says so" {
  class = """
    {opening("9999-12-24", "9999-12-31", reserve: "0 days")}
    job: Feed
      gap: 7 days
    job: Clean
      gap: 8 days
    """
  expect letter(class, 0).contains("Feed | | Fri 31 Dec 9999, then every 7 days |")
  expect letter(class, 0).contains("Clean | | after the year 9999 |")
}
