fn menu_with_twins() -> Menu {
  var menu = Menu()
  food = menu.add("Food", home)
  fruit = menu.add("Fruit", food)
  _ = menu.add("Pears", fruit)
  _ = menu.add("Bread", food)
  _ = menu.add("Fruit", home)
  menu
}

test "a branch holds itself and all that's under it" {
  menu = menu_with_twins()
  expect menu.labels().filter(label => menu.holds(1, label)) == [1, 2, 3, 4]
  expect menu.labels().all(label => menu.holds(home, label))
}

test "only a label with nothing under it is an item" {
  menu = menu_with_twins()
  expect menu.labels().filter(label => menu.is_item(label)) == [3, 4, 5]
  expect not Menu().is_item(home)
}

test "the same words can be used in two branches" {
  menu = menu_with_twins()
  expect menu.child_named(home, "Fruit") == 5 and menu.child_named(1, "Fruit") == 2
  expect menu.child_named(home, "Pears") is none
}

test "a label's full name is the way to it" {
  expect menu_with_twins().full_name(3) == "Food › Fruit › Pears"
    and menu_with_twins().depth(3) == 3
  expect menu_with_twins().full_name(home) == "Home" and menu_with_twins().depth(home) == 0
}
