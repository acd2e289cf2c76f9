import ./class_file { example }
import ./reading { planned }
import ./sketches { Sketch }

test "any plan reads back as it was saved" (sketch: Sketch) {
  saved = Saved(planned(sketch.file()))
  expect saved.encode().starts_with(opening)
  expect decode(saved.encode()) == saved
}

test "a stay is saved with the days beside it on which its host is away" {
  class = example
    .replace("away: 2027-02-13", "away: 2027-01-15, 2027-02-13")
    .replace("away: 2027-02-18", "away: 2027-01-16, 2027-02-18")
  letter = Saved(planned(class)).diary.letters[0]
  expect letter.host == "Mei Chen"
  expect letter.clashes.map(date => "{date}") == ["2027-01-15"]
}

test "a private note isn't saved" {
  expect not Saved(planned(example)).encode().contains("teacher training")
}

test "a file that's cut short, or whose dates are out of order, isn't read" {
  text = Saved(planned(example)).encode()
  expect decode(text.first_bytes(each(0, 1, 30, text.size / 2, text.size - 1))) is none
  expect decode(text.replace(`"date":"2027-01-12"`, `"date":"2027-01-13"`)) is none
  expect decode(text.replace(`"first":"2027-01-23"`, `"first":"2027-01-16"`)) is none
}
