test "a stay ends at a school day or a handover" {
  expect group([:teacher, :host(0), :host(0), :host(1), :teacher, :nobody, :nobody, :teacher]) == [
    Stay { days: Span { first: 1, last: 2 }, host: 0 },
    Stay { days: Span { first: 3, last: 3 }, host: 1 },
    Stay { days: Span { first: 5, last: 6 }, host: none },
  ]
}

test "a family that hosts two weekends has two stays" {
  expect group([:teacher, :host(0), :teacher, :host(0), :teacher]).size == 2
}

expect group([:teacher]).is_empty()
