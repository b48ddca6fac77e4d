// Finds the names that are wanted more than once.

// For each name, returns the position of the first other one that's the same, if there is one.
pub fn find_twins(names: [Text?]) -> List<Size?> {
  claim result.size == names.size
  claim every at in 0..names.size { is_right(result[at], names, at) }

  var twins = List<Size?>.filled(names.size, none), first_at = Map<Text, Size>()
  for at, wanted in names {
    invariant every done in 0..at { is_right(twins[done], names[..at], done) }
    invariant every later in at..names.size { twins[later] is none }
    invariant every key, first in first_at { first < at and names[first] == key }
    invariant every done in 0..at {
      if names[done] is some(key) {
        first_at.get(key) is some(first) and (first == done or twins[done] is not none)
      }
    }

    name = wanted else continue
    if first_at.get(name) is some(first) {
      twins[at] = first
      if twins[first] is none { twins[first] = at }
    } else {
      first_at[name] = at
    }
  }

  twins
}

// A twin is another position with the same name, and without one the name is there just once.
pub spec fn is_right(twin: Size?, names: [Text?], at: Int) -> Bool {
  0 <= at < names.size
    and if twin is some(other) {
      other != at and other < names.size and names[at] is not none and names[other] == names[at]
    } else {
      names[at] is none or every other in 0..names.size { other == at or names[other] != names[at] }
    }
}
