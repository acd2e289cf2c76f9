const saturday_and_sunday = Span { first: 1, last: 2 }

test "a daily job has a portion for each day of the stay and of the reserve" {
  expect count_portions(1, [true, true, true, true], saturday_and_sunday, 3)
    == Portions { for_stay: 2, spare: 3 }
}

test "a job that isn't due still has a spare, unless there's no reserve" {
  is_due = [true, false, false, true]
  expect count_portions(7, is_due, saturday_and_sunday, 2) == Portions { for_stay: 0, spare: 1 }
  expect count_portions(7, is_due, saturday_and_sunday, 0).total() == 0
}

test "spares are rounded up" {
  expect count_portions(2, [false, true, false, true], saturday_and_sunday, 3).total() == 3
}
