import ./layout { Layout }

test "the shelf has the ten latest plans, each once" {
  var shelf = Shelf {}
  for name in "abcdefghijckk".chars { shelf.keep(Plan { name: "{name}", layout: Layout() }) }
  expect shelf.plans.map(kept => kept.name).join("") == "kcjihgfedb"
}
