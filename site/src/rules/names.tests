test "labels whose addresses read the same are numbered, past any number that's taken" {
  var menu = Menu()
  for name in ["My Box (2)", "My Box", "My  Box", "my box"] { _ = menu.add(name, home) }
  expect distinct_names(menu) == ["Home", "My Box (2)", "My Box", "My  Box (3)", "my box"]
}

test "letters of different alphabets don't make twins, however alike they look" {
  var menu = Menu()
  for name in ["Box", "B\u{43e}x"] { _ = menu.add(name, home) }
  expect distinct_names(menu) == ["Home", "Box", "B\u{43e}x"]
}
