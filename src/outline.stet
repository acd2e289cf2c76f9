// Reads the shape of a class file: lines of the form `key: value`, some with indented lines under
// them. What the keys mean is up to class_file.stet.

import unicode

// Something for the teacher to put right. `line` is none if it's about the whole file.
pub data Mistake { line: Int?, message: Text }

pub data Line { number: Int, key: Text, value: Text }

pub fn Line.mistake(self, message: Str) -> Mistake { Mistake { line: @number, message } }

// Lines at one level. Those that are indented have a heading, and those at the margin don't.
pub data Section { heading: Line?, lines: List<Line> }

pub data Outline {
  top: Section,
  indented: Map<Int, List<Line>>,  // By the number of their heading.
  comments: Map<Int, Text>,        // Those that have a line to themselves, by its number.
}

// A # only starts a comment at the start of a line or between spaces, so that "Room #4" is a value.
fn without_comment(text: Str) -> Str {
  if unicode.trim(text).starts_with("#") { "" } else { unicode.trim(text.cut_text(" # ").0) }
}

// A # with no digit after it was probably meant to start a comment, which may be private.
fn has_stray_mark(value: Str) -> Bool {
  value.split('#').list()[1..].any(after => after.get(0)?.is_digit() != true)
}

// Only some editors start a new line at these, so there's no telling where a comment would end.
fn is_unusual_line_break(char: Char) -> Bool {
  char is '\r' | '\u{b}' | '\u{c}' | '\u{85}' | '\u{2028}' | '\u{2029}'
}

fn read_line(number: Int, text: Str) -> Line {
  if text.chars.any(char => char.is_unsafe_to_print()) {
    fail Mistake { line: number, message: "there's a control character in this line" }
  }

  (key, some(value)) = text.cut(':')
    else fail Mistake { line: number, message: "expected a colon, as in \"pet: Biscuit\"" }
  line = Line { number, key: unicode.name_key(key), value: unicode.trim(value) }
  if line.value.is_empty() { fail line.mistake("there's nothing after \"{line.key}:\"") }
  if has_stray_mark(line.value) {
    fail line.mistake(
      "to write a comment, put a space on each side of the #. Any other # needs a digit straight after it, as in \"Room #4\""
    )
  }

  line
}

pub fn read(text: Str) -> Outline {
  var lines = List<Line>(), indented = Map<Int, List<Line>>(), comments = Map<Int, Text>()
  for index, written in text.trim_prefix("\u{feff}").replace("\t", " ").lines() {
    trimmed = unicode.trim(written)
    if trimmed.chars.any(is_unusual_line_break) {
      fail Mistake {
        line: index + 1,
        message: "there's an unusual line break in this line. Delete it, and press Enter instead",
      }
    }

    content = without_comment(written)
    if content.is_empty() {
      if not trimmed.is_empty() { comments[index + 1] = trimmed }
      continue
    }

    line = read_line(index + 1, content)
    if written.starts_with(content) {
      lines.push(line)
    } else {
      heading = lines.last() else fail line.mistake("the first line can't be indented")
      indented.get_or_insert(heading.number, []).push(line)
    }
  }

  Outline { top: Section { heading: none, lines }, indented, comments }
}

// Returns the lines that are indented under `heading`.
pub fn Outline.under(self, heading: Line) -> Section {
  Section { heading, lines: @indented.get(heading.number) else [] }
}

// Finds the first of these keys that's a word of its own before a colon, as in "# MOVED Host: Tom",
// and returns the heading that starts there.
fn heading_in(comment: Str, keys: [Text]) -> Text? {
  var rest = comment
  loop {
    (before, some(after)) = rest.cut(':') else return none
    words = unicode.name_key(before)
    key = unicode.split_suffix_where(words, unicode.is_letter).1
    if keys.has(key) { return "{key}: {unicode.trim(after)}" }
    rest = after
  }
}

// Fails if a heading with one of these keys is commented out, and its indented lines aren't. They
// would otherwise be taken for those of the heading above it.
pub fn Outline.refuse_leftovers(self, keys: [Text]) {
  for number, comment in @comments {
    heading = heading_in(comment, keys) else continue
    above = @top.lines.last_where(line => line.number < number) else continue
    leftover = @under(above).lines.first_where(line => line.number > number) else continue
    fail leftover.mistake(
      "this belongs to \"{heading}\", which is commented out. Put a # before this line too, or reword the comment if it's only a note"
    )
  }
}

// Fails if a line has any other key, so that a slip of the pen is never passed over.
pub fn Section.allow(self, keys: [Text]) {
  claim succeeds == every line in @lines { keys.has(line.key) }

  stray = @lines.first_where(line => not keys.has(line.key)) else return
  place = if @heading is some(heading) {
    "indented under \"{heading.key}:\""
  } else {
    "at the margin"
  }

  choices = if keys.is_empty() { "" } else { ". What can go there is: {keys.join(", ")}" }
  fail stray.mistake("\"{stray.key}:\" can't be {place}{choices}")
}

pub fn Section.all(self, key: Str) -> List<Line> { @lines.filter(line => line.key == key) }

pub fn Section.values(self, key: Str) -> List<Text> { @all(key).map(line => line.value) }

pub fn Section.optional(self, key: Str) -> Line? {
  found = @all(key)
  if found is [first, second, ..] {
    fail second.mistake("\"{key}:\" was already given on line {first.number}")
  }

  found.first()
}

pub fn Section.required(self, key: Str) -> Line {
  @optional(key) else fail match @heading {
    some(heading) => heading.mistake("\"{heading.value}\" needs an indented \"{key}:\" line")
    none => Mistake { line: none, message: "there's no \"{key}:\" line" }
  }
}
