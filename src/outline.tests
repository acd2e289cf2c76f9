test "indented lines belong to the line above them" {
  outline = read("pet: Biscuit\n\njob: Feed\n  gap: 1 day\n\tHow : Slowly: no rush \njob: Play\n")
  expect outline.top.values("job") == ["Feed", "Play"]
  expect outline.under(outline.top.lines[1]).lines == [
    Line { number: 4, key: "gap", value: "1 day" },
    Line { number: 5, key: "how", value: "Slowly: no rush" },
  ]
  expect outline.under(outline.top.lines[2]).lines.is_empty()
}

test "comments, Windows line ends and a byte-order mark are skipped" {
  outline = read("\u{feff}# Spring\r\npet: Room #4 # a note\r\n  # another\r\n")
  expect outline.top.lines == [Line { number: 2, key: "pet", value: "Room #4" }]
  expect outline.indented.is_empty()
}

test "a line after a comment isn't lost with it when a line separator parts them" {
  expect read("pet: A\n# Half term\u{2028}closed: 2027-02-15") fails Mistake { line: 2, .. }
}

test "a line that can't be read is named" {
  expect read("pet: A\nteacher") fails Mistake { line: 2, .. }
  expect read("pet:  ") fails Mistake { line: 1, message: "there's nothing after \"pet:\"" }
  expect read("\n  pet: A") fails Mistake { line: 2, message: "the first line can't be indented" }
  expect read("pet: \u{1b}[2J") fails Mistake { line: 1, .. }
}

test "a key can't be missing, repeated or out of place" {
  outline = read("pet: A\npet: B\n  age: 1")
  details = outline.under(outline.top.lines[1])
  expect outline.top.optional("pet") fails Mistake {
    line: 2,
    message: "\"pet:\" was already given on line 1",
  }

  expect outline.top.required("teacher") fails Mistake { line: none, .. }
  expect details.required("gap") fails Mistake {
    line: 2,
    message: "\"B\" needs an indented \"gap:\" line",
  }

  expect details.allow([]) fails Mistake {
    line: 3,
    message: "\"age:\" can't be indented under \"pet:\"",
  }

  expect outline.top.allow(["job", "child"]) fails Mistake {
    line: 1,
    message: "\"pet:\" can't be at the margin. What can go there is: job, child",
  }
}
