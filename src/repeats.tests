type Drawn = a | b | c

test "each name's twin is the one that a search from the start finds" (drawn: List<Drawn?>) {
  names: List<Text?> = drawn.map(pick => pick.map(kind => "{kind.name}"))
  twins = find_twins(names)
  expect twins.size == names.size
  for at, name in names {
    others = List.filled_by(names.size, other => other != at and names[other] == name)
    expect twins[at] == if name is none { none } else { others.find(true) }
  }
}
