import unicode
import ./classes { opening }
import ./classroom { Supply }
import ./sketches { Sketch }

const smallest = """
  {opening("2027-01-11", "2027-01-18")}
  job: Feed
    gap: 3 days

  """

fn parse(text: Str) -> Classroom { read(outline.read(text)) }

fn accepted(text: Str) -> Classroom? {
  some(parse(text)) catch _ { none }
}

fn complaint(text: Str) -> Text {
  _ = parse(text) catch mistake { return "{mistake.line else 0}: {mistake.message}" }
  "none"
}

test "the example is read as it's written" {
  class = parse(example)
  expect class.pet == "Biscuit" and class.teacher == "Ms Rivera" and class.reserve == 2
  expect class.contacts.size == 2 and class.equipment.size == 3
  expect class.calendar.size() == 50 and class.calendar.is_open.count(is_open => is_open) == 30
  expect class.jobs[4].rhythm == Rhythm { gap: 7, last_done: -4, is_big: true }
  expect class.jobs[4].supplies[1] == Supply { name: "bath sand", amount: 150, unit: "g" }
  expect class.jobs.map(job => job.is_for_adults) == [false, false, false, false, false, true]
  expect class.children[1] == Child { name: "Ben", excused_from: [4, 3] }
  expect class.children[5] == Child { name: "Finn", excused_from: [0, 1, 2, 3, 4, 5] }
  expect class.families[0]
    == Family { name: "Priya Patel", contact: "555-0111", away: [Span { first: 38, last: 48 }] }
  expect class.families[1].free == [Span { first: 12, last: 13 }, Span { first: 37, last: 41 }]
}

test "a job with no last date is due on the first day" {
  expect parse(smallest).jobs[0].rhythm == Rhythm { gap: 3, last_done: -3, is_big: false }
}

test "a job has the picture that it names, or else a hamster" {
  expect parse(smallest).jobs[0].picture == :hamster
  expect parse(smallest + "  picture: Food").jobs[0].picture == :food
  expect complaint(smallest + "  picture: cat").starts_with("8: the pictures are: hamster, food, ")
}

test "a job can't be late already, or last done during the plan" {
  expect complaint(smallest + "  last done: 2027-01-08") == "none"
  expect complaint(smallest + "  last done: 2027-01-07").starts_with("8: this job would be late")
  expect complaint(smallest + "  last done: 2027-01-11")
    == "8: \"last done:\" has to be before the first day"
}

test "an excuse ignores capitals, and can come before its job" {
  expect parse("child: Ada\n  excused from: FEED\n" + smallest).children[0].excused_from == [0]
}

test "an excuse that would be lost is refused" {
  expect complaint(smallest + "child: Ada\n  excused from: Fede")
    .starts_with("9: there's no job called \"Fede\"")
  expect complaint(smallest + "child: Ada\n  excused: Feed")
    .starts_with("9: \"excused:\" can't be indented under \"child:\"")
  expect complaint(smallest + "child: Ada\nexcused from: Feed")
    .starts_with("9: \"excused from:\" can't be at the margin")
  expect complaint(smallest + "child: Ada\nchild: ADA")
    == "9: there's already a child called \"ADA\""
}

test "a child who is listed again with an extra space is refused" {
  expect complaint(smallest + "child: Ben Ito\nchild: Ben  Ito\n  excused from: Feed")
    == "9: there's already a child called \"Ben  Ito\""
}

test "a dotless i and its capital, or two kinds of apostrophe, make two names" {
  (first, second) = each(("Işık", "IŞIK"), ("D'Arcy", "D’Arcy"))
  expect parse(smallest + "child: {first}\nchild: {second}").children.size == 2
}

// What pasted text may have where a reader sees one space, and where they see nothing.
const spaces: List<Text> = [" ", "  ", " \t", "\u{a0}", "\u{2009}", "\u{202f}", " \u{200b} "]
const invisibles: List<Text> = ["", "\u{ad}", "\u{200b}", "\u{200d}", "\u{2060}", "\u{feff}"]

test "names that look alike on a page are one name, wherever they're used" {
  for space in spaces {
    for invisible in invisibles {
      name = "{invisible}ZO{invisible}E\u{301}{space}Ito{invisible}"
      for (key, details) in [("child", ""), ("host", ""), ("job", "  gap: 1 day\n")] {
        first = "{smallest}{key}: Zoé Ito\n{details}"
        expect complaint("{first}{key}: {name}\n{details}").contains("there's already a {key}")
        expect complaint("{first}{key}: Zoe Ito\n{details}") == "none"
      }

      excused = "{smallest}job: Zoé Ito\n  gap: 1 day\nchild: Ada\n  excused from: {name}"
      expect parse(excused).children[0].excused_from == [1]
    }
  }
}

test "a closed day that's indented by mistake is refused" {
  expect complaint(smallest + "closed: 2027-01-12\n  closed: 2027-01-13")
    == "9: \"closed:\" can't be indented under \"closed:\""
}

test "the dates of a host who is commented out don't go to the host above" {
  hosts = "host: Kim\n  free: 2027-01-12\n# host: Tom\n  free: 2027-01-16 to 2027-01-17"
  expect complaint(smallest + hosts)
    == "11: this belongs to \"host: Tom\", which is commented out. Put a # before this line too, or reword the comment if it's only a note"
}

test "a comment that isn't a heading can come among an entry's lines" {
  comment = each(
    "# Note: has a cat",
    "#  away: 2027-01-16",
    "# a good host",
    "# Their cat is called Ghost: keep the door shut.",
    "# Other hosts: none",
    "# A host with a cat: Tom",
    "# Note: host",
    "# grandchild: Ada",
    "# cafe\u{301}host: Mei",
  )
  family = parse(smallest + "host: Kim\n{comment}\n  contact: 555").families[0]
  expect family == Family { name: "Kim", contact: "555" }
}

table CommentStyle | mark: Str {
  spaced           | "# "
  tight            | "#"
  doubled          | "## "
  indented         | "  #\t"
}

// Writes the file with a mark before the lines from `first` up to `end`.
fn commented_out(lines: [Str], first: Int, end: Int, mark: Str) -> Text {
  List
    .filled_by(lines.size, at => "{if first <= at < end { mark } else { "" }}{lines[at]}")
    .join("\n")
}

test "commenting a line out never changes another entry" (sketch: Sketch, style: CommentStyle) {
  file = sketch.file()
  lines = file.lines()
  for at, line in lines {
    var end = at + 1
    while not line.starts_with(" ") and end < lines.size and lines[end].starts_with(" ") {
      end += 1
    }

    // With its indented lines, it's as good as deleted. Without them, it may be refused instead.
    deleted = accepted("{lines[..at].join("\n")}\n{lines[end..].join("\n")}")
    expect accepted(commented_out(lines, at, end, style.mark)) == deleted
    alone = accepted(commented_out(lines, at, at + 1, style.mark))
    expect alone is none or alone == deleted
  }
}

// What may come between a note and the key after it.
table Parting | text: Str {
  space       | " "
  no_break    | "\u{a0}"
  colon       | ":"
  comma       | ", "
  hyphen      | "-"
  dash        | "—"
  bracket     | "("
  hash        | " # "
  year        | "2027"
}

test "a heading that's commented out with any note keeps its lines from the one above" (
  note: Text,
  parting: Parting,
  style: CommentStyle,
) {
  one_line = unicode.words(note).join(" ")
  lines = example.lines()
  for at, line in lines {
    (key, some(name)) = line.cut(':') else continue
    if key is not "job" | "child" | "host" { continue }
    var end = at + 1
    while end < lines.size and lines[end].starts_with(" ") { end += 1 }

    above = lines[..at].join("\n")
    deleted = accepted("{above}\n{lines[end..].join("\n")}")
    for written in ["{key}:", "{key.upper_ascii()}:", "{key} :"] {
      file = "{above}\n{style.mark}{one_line}{parting.text}{written}{name}\n"
      rest = lines[at + 1..]
      expect accepted(file + commented_out(rest, 0, end - at - 1, style.mark)) == deleted
      if end > at + 1 {
        expect complaint(file + rest.join("\n")).starts_with("{at + 2}: this belongs to ")
      }
    }
  }
}

test "no kind of line break loses a line of the example" {
  line_break = each("\r\n", "\r", "\u{b}", "\u{c}", "\u{85}", "\u{2028}", "\u{2029}")
  lines = example.lines()
  for at in 1..lines.size {
    class = accepted("{lines[..at].join("\n")}{line_break}{lines[at..].join("\n")}")
    expect class == parse(example) or (class is none and line_break != "\r\n")
  }
}

// Each of these has a # that neither starts a comment nor comes before a digit.
const stray_notes: List<Text> = [
  " #private",
  "#private",
  "# private",
  " ## private",
  " ##4",
  " #4 #private",
  " #4#",
  " #",
  "\t#private",
  " #\u{a0}private",
  "\u{a0}# private",
  " #-1",
  " #é",
  " #private # comment",
]

const comments: List<Text> = [
  " # private", "\t#\tprivate", " # see #notes#", " # # ", " # 4", " # ",
]

test "a note at the end of any line is left out as a comment, or refused" {
  class = parse(example)
  lines = example.lines()
  for at, line in lines {
    if line.is_empty() { continue }
    above = lines[..at].map(earlier => "{earlier}\n").join("")
    below = lines[at + 1..].join("\n")
    for comment in comments { expect accepted("{above}{line}{comment}\n{below}") == class }
    for note in stray_notes {
      file = "{above}{line}{note}\n{below}"
      if line.has('#') {
        expect accepted(file) == class
      } else {
        expect complaint(file).starts_with("{at + 1}: to write a comment, ")
      }
    }
  }
}

table Piece | text: Str {
  hash      | "#"
  space     | " "
  digit     | "4"
  word      | "hay"
}

test "a value only keeps a # that has a digit straight after it" (pieces: List<Piece>) {
  var kept = "Ben", is_refused = false
  for at, piece in pieces {
    if piece is :hash {
      if pieces.get(at - 1) == :space and pieces.get(at + 1) == :space { break }
      if pieces.get(at + 1) != :digit { is_refused = true }
    }

    kept.add(piece.text)
  }

  file = "{smallest}child: Ben{pieces.map(piece => piece.text).join("")}\n"
  if is_refused {
    expect complaint(file).starts_with("8: to write a comment, ")
  } else {
    expect parse(file).children[0].name == kept.trim()
  }
}

test "the plan's ends are checked" {
  expect complaint(smallest + "closed: 2027-01-11") == "3: the first day has to be a school day"
  expect complaint(smallest + "closed: 2027-01-18")
    .starts_with("4: the last day has to be a school day")
  expect complaint(smallest.replace("01-18", "01-08")) == "4: the last day is before the first day"
  expect complaint(smallest + "school days: Tue") == "3: the first day has to be a school day"
}

test "a job, its gap and the reserve have to be given" {
  expect complaint(smallest.cut_text("job:").0) == "0: there's no \"job:\" line"
  expect complaint(smallest.replace("3 days", "0 days")) == "7: a gap has to be at least 1 day"
  expect complaint(smallest.replace("reserve: 1 day", "")) == "0: there's no \"reserve:\" line"
}

test "any value on any line is read or refused, without a panic" (at: u8, value: Text) {
  var lines = example.lines().filter(line => line.has(':')).map(line => "{line}")
  changed = at % lines.size
  lines[changed] = "{lines[changed].cut(':').0}: {value}"
  expect not complaint(lines.join("\n")).starts_with("0: ") or lines[changed].starts_with("#")
}
