// Finds the names that are wanted more than once.

// For each name, returns the position of the first other one that's the same, if there is one.
pub fn find_twins(names: [Text?]) -> List<Size?> {
  var twins = List<Size?>.filled(names.size, none), first_at = Map<Text, Size>()
  for at, wanted in names {
    name = wanted else continue
    if first_at.get(name) is some(first) {
      twins[at] = first
      if twins[first] is none { twins[first] = at }
    } else {
      first_at[name] = at
    }
  }

  twins
}
