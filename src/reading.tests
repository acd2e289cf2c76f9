// Helpers for tests that read a page as a person would.

import markup
import time { Date }
import ./class_file
import ./outline
import ./plan { Plan }
import ./revision { Revision }
import ./saved { Saved }

pub fn planned(text: Str) -> Plan { Plan(class_file.read(outline.read(text))) }

pub fn revision_of(before: Plan, text: Str, from: Str) -> Revision {
  date = Date.parse(from) else panic("{from} isn't a date")
  revision.revise(class_file.read(outline.read(text)), Saved(before), date)
}

pub fn revised(before: Plan, text: Str, from: Str) -> Plan { revision_of(before, text, from).plan }

// Returns the words of a page, with a line for each row or paragraph and a bar after each cell.
// A circle to tick is an O.
pub fn words_of(html: Html) -> Text { words_in(html.text()) }

// The same, for a page that has been saved.
pub fn words_in(page: Str) -> Text {
  body = page.cut_text("</style>").1 else panic("every page has a style")
  var words = ""
  for piece in body.replace("\n", " ").split('<') {
    (tag, after) = piece.cut('>')
    words.add(match tag {
      "/td" | "/th" => " | "
      "/tr" | "/p" | "/h1" | "/h2" | "/li" => "\n"
      "small" => " "
      `span class="tick"` => " O "
      else => ""
    })

    words.add((after else "").replace("&#39;", "'").replace("&quot;", "\""))
  }

  words.lines().map(line => line.words().list().join(" ")).filter(line => line != "").join("\n")
}

// Returns the line that --packs should give, from the words of a made-up class's letter.
pub fn pack_line_from(letter: Str) -> Text {
  rows = letter.lines().filter(line => line.starts_with("O Stuff "))
  supplies = rows.map(row => "Stuff, {row.split('|').list()[1].trim()}").join("; ")
  "Pack for {letter.lines()[1]}: {if rows.is_empty() { "no supplies" } else { supplies }}."
}
