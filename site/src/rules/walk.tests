test "a walk goes up or down one level at a time" {
  var menu = Menu(), walk = Walk()
  food = menu.add("Food", home)
  pears = menu.add("Pears", food)

  expect not walk.go_to(menu, pears) and not walk.go_to(menu, home)
  expect walk.go_to(menu, food) and not walk.go_to(menu, food)
  expect not Attempt { walk, ending: :chose }.fits(menu)
  expect Attempt { walk, ending: :gave_up }.fits(menu)

  expect walk.go_to(menu, pears) and Attempt { walk, ending: :chose }.fits(menu)
  expect not walk.go_to(menu, home) and walk.go_to(menu, food)
  expect walk.clicks.map(click => click.to) == [food, pears, food]
}
