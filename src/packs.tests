const saturday_and_sunday = Span { first: 1, last: 2 }

test "a daily job has a portion for each day of the stay and of the reserve" {
  expect count_portions(1, [true, true, true, true], saturday_and_sunday, 3, 3)
    == Portions { for_stay: 2, spare: 3 }
}

test "a job that isn't due only has a spare if the reserve reaches its deadline" {
  is_due = [true, false, false, true]
  expect count_portions(7, is_due, saturday_and_sunday, 7, 5) == Portions { for_stay: 0, spare: 1 }
  expect count_portions(7, is_due, saturday_and_sunday, 7, each(0..5)).total() == 0
}

test "a job that's due has a spare, even if the reserve ends before its next deadline" {
  expect count_portions(7, [false, true, false, false], saturday_and_sunday, 8, 2)
    == Portions { for_stay: 1, spare: 1 }
}

test "spares are rounded up" {
  expect count_portions(2, [false, true, false, true], saturday_and_sunday, 3, 3).total() == 3
}
