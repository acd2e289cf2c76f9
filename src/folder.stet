// Saves a plan's pages. The whole folder is replaced in one step, so that a letter from an earlier
// plan is never left among the new ones.

import file_trees
import io
import markup
import system
import time { Date }
import ./page

pub data Document { name: Text, html: Html }

pub const overview_name = "index.html"
pub const charts_name = "charts.html"

// A letter is named for the first day of its stay.
pub fn letter_name(date: Date) -> Text { "letter-{date}.html" }

// The folder holds something that this program didn't write.
pub data NotOurs { name: Text }

// File browsers leave these in any folder that they show.
const litter: List<Text> = [".DS_Store", "Thumbs.db"]

fn is_our_name(name: Str) -> Bool {
  date = Date.parse(name.trim_prefix("letter-").trim_suffix(".html"))
  name == overview_name
    or name == charts_name
    or (date is some(first) and name == letter_name(first))
}

fn check_is_ours(folder: Path) {
  entries = io.list(folder) catch io.Error { reason: :missing, .. } { return }
  for entry in entries {
    is_ours = entry.stat.kind is :file
      and (litter.has(entry.name)
        or (is_our_name(entry.name)
          and io.read("{folder}/{entry.name}").starts_with(page.opening.text())))
    if not is_ours { fail NotOurs { name: entry.name } }
  }
}

pub fn save(folder: Path, documents: [Document]) {
  // A folder is only replaced once it's been found to hold nothing of the teacher's own.
  claim before file_trees.save_tree_with(replaced, _, _) { check_is_ours(replaced) returned _ }

  check_is_ours(folder)
  options = system.TreeOptions {
    max_total_bytes: Size.largest(),
    max_entries: documents.size,
    mode: 0o666,
    replace_target: true,
  }

  file_trees.save_tree_with(folder, options, tree => {
    for document in documents {
      tree.add_file(document.name, fill: add => add(document.html.text()))
    }
  })
}
