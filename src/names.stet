// Says when two names are the same.

import unicode

// Names are compared as a reader would, who can't see extra spaces or invisible characters.
pub fn as_seen(name: Str) -> Text {
  visible = unicode.split_where(name, unicode.is_default_ignorable).join("")
  unicode.name_key(unicode.words(visible).join(" "))
}

// Returns each name's place in the list, by how it's seen.
pub fn places(names: [Text]) -> Map<Text, Size> {
  var found = Map<Text, Size>()
  for at, name in names { found[as_seen(name)] = at }
  found
}
