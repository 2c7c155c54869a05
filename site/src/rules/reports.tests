import ./fixtures { listed, named, shop, shop_study }

fn attracted_by(name: Str) -> List<Report> {
  wrongly_attracted(shop_study(), shop_study().runs(), named(shop(), name))
}

fn served_by(name: Str) -> List<Report> {
  rightly_served(shop_study(), shop_study().runs(), named(shop(), name))
}

test "a label attracts only the tasks that it's wrong for" {
  [loaf] = attracted_by("Offers") else panic("Offers is right for pears")
  expect (loaf.task_id, loaf.attempts, loaf.opened, loaf.wrong_turns) == (1, 5, 4, 3)
  expect listed(loaf.backed_out) == "Offers 1, Vouchers 1"
  expect listed(loaf.expected) == "Ripe now 2, Vouchers 1"
  expect loaf.endings == Split { direct: 0, roundabout: 1, wrong: 3, abandoned: 0 }
  expect attracted_by("Food").is_empty() and attracted_by("Plums").is_empty()
}

test "the task that's attracted most comes first" {
  expect attracted_by("Vouchers").map(it => (it.task_id, it.opened)) == [(1, 2), (0, 1)]
}

test "backing out of a label twice counts once, and the choice may be in another branch" {
  pears = attracted_by("Help")[0]
  expect listed(pears.backed_out) == "Help 1" and listed(pears.expected) == "Bread 1"
}

test "a right label shows who left it, and where the others looked" {
  [pears, loaf] = served_by("Food") else panic("Food is right for both")
  expect (pears.opened, listed(pears.backed_out), listed(pears.expected))
    == (3, "Food 1", "Bread 1")
  expect listed(loaf.backed_out) == "Fruit 1" and listed(loaf.expected) == "Ripe now 2, Vouchers 1"
  expect served_by("Help").is_empty()
}
