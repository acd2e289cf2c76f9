// A school day is drawn as S and a closed day as a dot. In the answer, a closed day has its host's
// initial, or a question mark if it's uncovered.
fn arranged(families: [Family], days: Str) -> Text {
  arrange(families, days.bytes.map(day => day == 'S'))
    .map(keeper => match keeper {
      :teacher => "S"
      :host(host) => families[host].name
      :nobody => "?"
    })
    .join("")
}

fn free(name: Str, first: Int, last: Int) -> Family {
  Family { name, free: [Span { first, last }] }
}

fn away(name: Str, first: Int, last: Int) -> Family {
  Family { name, away: [Span { first, last }] }
}

test "the family that has hosted least goes next" {
  families = [Family { name: "a" }, Family { name: "b" }]
  expect arranged(families, "S..S..S..S") == "SaaSbbSaaS"
  expect arranged(families, "S.....S..S..S") == "SaaaaaSbbSbbS"
}

test "a family with only one chance gets it" {
  expect arranged([Family { name: "a" }, free("b", 1, 2)], "S..S..S") == "SbbSaaS"
}

test "one family takes a whole break if it can, even out of turn" {
  expect arranged([Family { name: "a" }, free("b", 4, 5)], "S..S...S") == "SaaSaaaS"
}

test "families share a break that none can take alone" {
  families = [free("a", 0, 2), free("b", 1, 3), free("c", 3, 9)]
  expect arranged(families, "S......S") == "SbbbcccS"
  expect arranged([away("a", 3, 4), free("b", 3, 4)], "S......S") == "SaabbaaS"
}

test "being away beside a stay counts before whose turn it is, and after its length" {
  expect arranged([Family { name: "a" }, away("b", 6, 6)], "S..S..S") == "SaaSaaS"
  expect arranged([free("a", 1, 1), away("b", 0, 0)], "S..S") == "SbbS"
}

test "a day beside a stay that's only left out of `free` is no clash" {
  expect arranged([away("a", 3, 3), free("b", 1, 2)], "S..S") == "SbbS"
  expect arranged([away("a", 3, 4), free("b", 1, 2), free("c", 3, 4)], "S....S") == "SbbccS"
}

test "one day without an offer leaves its whole break uncovered, and no other" {
  expect arranged([away("a", 5, 5)], "S..S...S..S") == "SaaS???SaaS"
  expect arranged([], "S..S") == "S??S"
}

test "being away wins over being free" {
  family = Family { ..free("a", 0, 9), away: [Span { first: 2, last: 2 }] }
  expect arranged([family], "S..S..S") == "S??SaaS"
}
