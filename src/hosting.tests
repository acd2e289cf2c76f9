// A school day is drawn as S and a closed day as a dot. In the answer, a closed day has its host's
// initial, or a question mark if it's uncovered.
fn arranged(families: [Family], days: Str, saved: SavedHosts = SavedHosts {}) -> Text {
  arrange(families, days.bytes.map(day => day == 'S'), saved)
    .map(keeper => match keeper {
      :teacher => "S"
      :host(host) => families[host].name
      :nobody => "?"
    })
    .join("")
}

fn free(name: Str, first: Int, last: Int) -> Family {
  Family { name, free: [Span { first, last }] }
}

fn away(name: Str, first: Int, last: Int) -> Family {
  Family { name, away: [Span { first, last }] }
}

test "the family that has hosted least goes next" {
  families = [Family { name: "a" }, Family { name: "b" }]
  expect arranged(families, "S..S..S..S") == "SaaSbbSaaS"
  expect arranged(families, "S.....S..S..S") == "SaaaaaSbbSbbS"
}

test "a family with only one chance gets it" {
  expect arranged([Family { name: "a" }, free("b", 1, 2)], "S..S..S") == "SbbSaaS"
}

test "one family takes a whole break if it can, even out of turn" {
  expect arranged([Family { name: "a" }, free("b", 4, 5)], "S..S...S") == "SaaSaaaS"
}

test "families share a break that none can take alone" {
  families = [free("a", 0, 2), free("b", 1, 3), free("c", 3, 9)]
  expect arranged(families, "S......S") == "SbbbcccS"
  expect arranged([away("a", 3, 4), free("b", 3, 4)], "S......S") == "SaabbaaS"
}

test "being away beside a stay counts before whose turn it is, and after its length" {
  expect arranged([Family { name: "a" }, away("b", 6, 6)], "S..S..S") == "SaaSaaS"
  expect arranged([free("a", 1, 1), away("b", 0, 0)], "S..S") == "SbbS"
}

test "a day beside a stay that's only left out of `free` is no clash" {
  expect arranged([away("a", 3, 3), free("b", 1, 2)], "S..S") == "SbbS"
  expect arranged([away("a", 3, 4), free("b", 1, 2), free("c", 3, 4)], "S....S") == "SbbccS"
}

test "one day without an offer leaves its whole break uncovered, and no other" {
  expect arranged([away("a", 5, 5)], "S..S...S..S") == "SaaS???SaaS"
  expect arranged([], "S..S") == "S??S"
}

test "being away wins over being free" {
  family = Family { ..free("a", 0, 9), away: [Span { first: 2, last: 2 }] }
  expect arranged([family], "S..S..S") == "S??SaaS"
}

// Reads a saved plan that's drawn as an answer is. The day after the bar is day 0.
fn saved_as(families: [Family], drawing: Str) -> SavedHosts {
  keepers: List<Keeper> = drawing.replace("|", "").bytes.map(day => {
    host = families.find_where(family => family.name[0] == day)
    if day == 'S' { Keeper.teacher } else { host.map(at => Keeper.host(at)) else Keeper.nobody }
  })

  start = drawing.find('|') else 0
  SavedHosts { past: keepers[..start], keepers: keepers[start..] }
}

fn revised(families: [Family], days: Str, drawing: Str) -> Text {
  arranged(families, days, saved_as(families, drawing))
}

const a = Family { name: "a" }
const b = Family { name: "b" }

test "a break that still works is kept, even if another family could do better" {
  expect revised([a, b], "S..S..S", "SbbSbbS") == "SbbSbbS"
  expect revised([a, b], "S....S", "SbbaaS") == "SbbaaS"
}

test "a break is arranged again if it was uncovered, or a host has left or can't have a day" {
  expect revised([a], "S..S", "S??S") == "SaaS"
  expect revised([a, b], "S....S", "SbbccS") == "SbbbbS"
  expect revised([a, away("b", 2, 2)], "S..S", "SbbS") == "SaaS"
}

test "a break is arranged again if it's longer or shorter" {
  expect revised([a, b], "S....S", "SbbaS.") == "SbbbbS"
  expect revised([a, b], "SS...S", "SbbaaS") == "SSaaaS"
  expect revised([a, b], "S...SS", "SbbaaS") == "SbbbSS"
}

test "a clash only moves a host if it's on a new day" {
  families = [a, away("b", 0, 0)]
  saved = saved_as(families, "SbbS")
  expect arranged(families, "S..S", saved) == "SaaS"
  expect arranged(families, "S..S", SavedHosts { ..saved, clashes: Set.of([(Size(1), 0)]) })
    == "SbbS"
  expect arranged(families, "S..S", SavedHosts { ..saved, clashes: Set.of([(Size(1), 3)]) })
    == "SaaS"
}

test "a new clash at a handover counts too" {
  expect revised([a, away("b", 3, 3)], "S....S", "SbbaaS") == "SaaaaS"
}

test "having had a stay's days counts after clashes, and before whose turn it is" {
  expect revised([a, b], "S...S", "Sbb|SbbSS") == "SbbbS"
  expect revised([a, away("b", 4, 4)], "S...S", "SbbSS") == "SaaaS"
}

test "days hosted include the past, and kept breaks that come later" {
  expect revised([a, b], "S..S", "Saa|S??S") == "SbbS"
  expect revised([a, b], "S..S..S", "S??SaaS") == "SbbSaaS"
}

test "days offered include the past" {
  expect revised([a, away("b", -2, -1)], "S..S", "S??|S??S") == "SbbS"
}
