// Saves a plan's pages. The whole folder is replaced in one step, so that a letter from an earlier
// plan is never left among the new ones.

import file_trees
import io
import system
import time { Date }
import ./page
import ./saved

pub data Document { name: Text, contents: Text }

pub const overview_name = "index.html"
pub const charts_name = "charts.html"
pub const saved_name = "plan.json"

// A letter is named for the first day of its stay.
pub fn letter_name(date: Date) -> Text { "letter-{date}.html" }

// The folder holds something that this program didn't write.
pub data NotOurs { name: Text }

// File browsers leave these in any folder that they show.
const litter: List<Text> = [".DS_Store", "Thumbs.db"]

fn is_page_name(name: Str) -> Bool {
  date = Date.parse(name.trim_prefix("letter-").trim_suffix(".html"))
  name == overview_name
    or name == charts_name
    or (date is some(first) and name == letter_name(first))
}

// Returns how a file with this name starts, if it's one that this program writes.
fn opening_of(name: Str) -> Str? {
  if name == saved_name { return saved.opening }
  if is_page_name(name) { page.opening.text() } else { none }
}

fn check_is_ours(folder: Path) {
  entries = io.list(folder) catch io.Error { reason: :missing, .. } { return }
  for entry in entries {
    is_ours = entry.stat.kind is :file
      and (litter.has(entry.name)
        or (opening_of(entry.name) is some(opening)
          and io.read("{folder}/{entry.name}").starts_with(opening)))
    if not is_ours { fail NotOurs { name: entry.name } }
  }
}

// No other run can replace the folder between the call of `last_check` and the end of the save.
pub fn save<E>(folder: Path, documents: [Document], last_check: fn() fails E) {
  // A folder is only replaced once it's been found to hold nothing of the teacher's own.
  claim before file_trees.save_tree_with(replaced, _, _) { check_is_ours(replaced) returned _ }

  check_is_ours(folder)
  options = system.TreeOptions {
    max_total_bytes: Size.largest(),
    max_entries: documents.size,
    mode: 0o666,
    replace_target: true,
  }

  file_trees.save_tree_with(folder, options, tree => {
    last_check()
    for document in documents {
      tree.add_file(document.name, fill: add => add(document.contents))
    }
  })
}
