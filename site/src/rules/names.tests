test "labels whose addresses read the same are numbered, past any number that's taken" {
  var menu = Menu()
  for name in ["My Box (2)", "My Box", "My  Box", "my box"] { _ = menu.add(name, home) }
  expect distinct_names(menu) == ["Home", "My Box (2)", "My Box", "My  Box (3)", "my box"]
}
