test "the reach never falls below the longest channel" {
  expect Limits { reach: 45 }.with_lengths(30, 50)
    == Limits { shortest: 30, longest: 50, reach: 50 }
  expect Limits {}.with_lengths(20, 30).reach == 60
  expect Limits {}.with_reach(20).reach == 40
}
