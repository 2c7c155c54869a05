import ./fixtures { named, shop, shop_study }

fn listed(counts: [Count]) -> Text {
  counts.map(count => "{shop().name(count.label)} {count.attempts}").join(", ")
}

fn attracted_by(name: Str) -> List<Report> {
  wrongly_attracted(shop_study(), shop_study().runs(), named(shop(), name))
}

fn served_by(name: Str) -> List<Report> {
  rightly_served(shop_study(), shop_study().runs(), named(shop(), name))
}

test "lures are ranked by first wrong turns, and ties keep the menu's order" {
  expect listed(lures(shop_study().runs())) == "Offers 3, Fruit 1, Vouchers 1, Help 1"
  expect lures([]).is_empty()
}

test "a label attracts only the tasks that it's wrong for" {
  [loaf] = attracted_by("Offers") else panic("Offers is right for pears")
  expect (loaf.task_id, loaf.attempts, loaf.opened, loaf.wrong_turns) == (1, 5, 4, 3)
  expect listed(loaf.backed_out) == "Offers 1, Vouchers 1"
  expect listed(loaf.expected) == "Ripe now 2, Vouchers 1"
  expect loaf.endings == Split { direct: 0, roundabout: 1, wrong: 3, abandoned: 0 }
  expect attracted_by("Food").is_empty() and attracted_by("Plums").is_empty()
}

test "the task that's attracted most comes first" {
  expect attracted_by("Vouchers").map(it => (it.task_id, it.opened)) == [(1, 2), (0, 1)]
}

test "backing out of a label twice counts once, and the choice may be in another branch" {
  pears = attracted_by("Help")[0]
  expect listed(pears.backed_out) == "Help 1" and listed(pears.expected) == "Bread 1"
}

test "a right label shows who left it, and where the others looked" {
  [pears, loaf] = served_by("Food") else panic("Food is right for both")
  expect (pears.opened, listed(pears.backed_out), listed(pears.expected))
    == (3, "Food 1", "Bread 1")
  expect listed(loaf.backed_out) == "Fruit 1" and listed(loaf.expected) == "Ripe now 2, Vouchers 1"
  expect served_by("Help").is_empty()
}

test "an attempt can hit several dead ends, but adds only one to each" {
  // Cy went to Help twice. Bo also backed out of Food, which is on the way to the pears.
  expect listed(dead_ends(shop_study().runs())) == "Vouchers 2, Fruit 1, Offers 1, Help 1"
  expect dead_ends([]).is_empty()
}
