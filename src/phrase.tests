test "lists of each length" {
  expect join([], :every_one) == ""
  expect join(["a"], :every_one) == "a"
  expect join(["a", "b"], :every_one) == "a and b"
  expect join(["a", "b", "c"], :every_one) == "a, b, and c"
  expect join(["a", "b", "c", "d"], :every_one) == "a, b, c, and d"
}

test "or, and commas alone" {
  expect join(["a", "b"], :any_one) == "a or b"
  expect join(["a", "b", "c"], :any_one) == "a, b, or c"
  expect join(["a", "b"], :commas) == "a, b"
  expect join(["a, b", "c", "d"], :commas) == "a, b, c, d"
}

test "items that have commas are parted by semicolons, but amounts aren't" {
  expect join(["Rome", "Paris, Texas", "Oslo"], :every_one) == "Rome; Paris, Texas; and Oslo"
  expect join(["Rome", "Paris, Texas"], :every_one) == "Rome and Paris, Texas"
  expect join(["$1,200", "$5", "$0"], :every_one) == "$1,200, $5, and $0"
}

test "an item's comma counts before a line break or a no-break space too" {
  item = each("Paris,\nTexas", "Paris,\u{a0}Texas")
  expect join(["Rome", item, "Oslo"], :every_one) == "Rome; {item}; and Oslo"
}
