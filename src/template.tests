fn mistake_in(text: Str) -> Text {
  _ = parse(Source { file: "t", text }) catch e { return "{e.place}: {e.message}" }
  "none"
}

test "a broken mark is refused, with its line" {
  expect mistake_in("a\n" + `{{name` + "\n" + `}}`) == `t, line 2: {{ has no }} on its line`
  expect mistake_in(`Dear {name}},`) == `t, line 1: }} has no {{ before it`
  expect mistake_in(`{{ }}`) == "t, line 1: a mark has no name in it"
  expect mistake_in(`{{a..b}}`) == `t, line 1: "a..b" isn't a name`
  expect mistake_in(`{{a} {{b}}`) == `t, line 1: "a} {{b" isn't a name`
}
