// A small menu that the rules' tests share.
import ./menu { Label, Menu, home }
import ./walk { Attempt, Ending, Walk }

pub fn shop() -> Menu {
  var menu = Menu()
  food = menu.add("Food", home)
  fruit = menu.add("Fruit", food)
  _ = menu.add("Pears", fruit)
  _ = menu.add("Plums", fruit)
  _ = menu.add("Bread", food)
  offers = menu.add("Offers", home)
  _ = menu.add("Ripe now", offers)
  _ = menu.add("Vouchers", offers)
  _ = menu.add("Help", home)
  menu
}

pub fn named(menu: Menu, name: Str) -> Label {
  menu.labels().first_where(label => menu.name(label) == name) else panic("no such label")
}

// `places` names each place that the person went to, as in "Food, Home, Help".
pub fn attempt_through(menu: Menu, places: Str, ending: Ending) -> Attempt {
  var walk = Walk()
  for name in places.split(',') {
    if not name.is_blank() { expect walk.go_to(menu, named(menu, name.trim())) }
  }

  Attempt { walk, ending }
}
