// A small menu and study that the tests share.
import ./menu { Label, Menu, home }
import ./ranking { Count }
import ./study { Study }
import ./study_file { read_study }
import ./walk { Attempt, Ending, Walk }

pub fn shop() -> Menu {
  var menu = Menu()
  food = menu.add("Food", home)
  fruit = menu.add("Fruit", food)
  _ = menu.add("Pears", fruit)
  _ = menu.add("Plums", fruit)
  _ = menu.add("Bread", food)
  offers = menu.add("Offers", home)
  _ = menu.add("Ripe now", offers)
  _ = menu.add("Vouchers", offers)
  _ = menu.add("Help", home)
  menu
}

pub fn named(menu: Menu, name: Str) -> Label {
  menu.labels().first_where(label => menu.name(label) == name) else panic("no such label")
}

// `places` names each place that the person went to, as in "Food, Home, Help".
pub fn attempt_through(menu: Menu, places: Str, ending: Ending) -> Attempt {
  var walk = Walk()
  for name in places.split(',') {
    if not name.is_blank() { expect walk.go_to(menu, named(menu, name.trim())) }
  }

  Attempt { walk, ending }
}

// A study that's small enough to work out by hand. Its menu is shop's.
pub const shop_file = """
  Study: Corner shop

  Menu:
    Food
      Fruit
        Pears
        Plums
      Bread
    Offers
      Ripe now
      Vouchers
    Help

  Task: Buy pears
  Prompt: You'd like some pears.
  Answer: Food > Fruit > Pears
  Answer: Offers > Ripe now
  Attempt: Ann | New | Food > Fruit > Pears | chose
  Attempt: Bo | New | Food > .. > Offers > Ripe now | chose
  Attempt: Cy | Regular | Help > .. > Help > .. > Food > Bread | chose
  Attempt: Di | Regular | Offers > Vouchers > .. | gave up
  Attempt: Ed | Regular | Offers > Ripe now | chose

  Task: Buy a loaf
  Prompt: You need a loaf.
  Answer: Food > Bread
  Attempt: Ann | New | Offers > Vouchers > .. > .. > Food > Bread | chose
  Attempt: Bo | New | Offers > Ripe now | chose
  Attempt: Cy | Regular | Food > Fruit > .. > .. > Offers > Ripe now | chose
  Attempt: Di | Regular | | gave up
  Attempt: Ed | Regular | Offers > .. > Offers > Vouchers | chose
  """

pub fn shop_study() -> Study {
  read_study(shop_file) catch problem { panic("{problem.describe()}") }
}

// The smallest study in which a slip shows. Ann's attempt is wrong, and Bo's is direct.
pub const tea_file = """
  Menu:
    Café
      Hot drinks
      Cakes
    Offers
  Task: Get tea
  Answer: Café > Hot drinks
  Attempt: Ann | New | Offers | chose
  Attempt: Bo | New | Café > Hot drinks | chose
  """

// A ranking of shop's labels, as in "Offers 3, Help 1".
pub fn listed(counts: [Count]) -> Text {
  counts.map(count => "{shop().name(count.label)} {count.attempts}").join(", ")
}
