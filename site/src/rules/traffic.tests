import ./fixtures { named, shop, shop_study }

fn volunteers(filter: Filter) -> Text {
  filter.apply(shop_study().runs()).map(run => "{run.volunteer}{run.task_id}").join(" ")
}

test "a filter's parts all have to match" {
  expect volunteers(Filter {}) == "Ann0 Bo0 Cy0 Di0 Ed0 Ann1 Bo1 Cy1 Di1 Ed1"
  expect volunteers(Filter { task_id: 1, kind: "New" }) == "Ann1 Bo1"
  expect volunteers(Filter { outcome: :wrong, kind: "Regular" }) == "Cy0 Cy1 Ed1"
  expect volunteers(Filter { task_id: 1, outcome: :direct }) == ""
}

test "attempts are split by outcome" {
  split = Split(shop_study().runs())
  expect split == Split { direct: 2, roundabout: 2, wrong: 4, abandoned: 2 }
  expect split.found() == 4 and split.total() == 10
}

test "a percentage is rounded, but never to nobody or everybody" {
  expect percent(1, 3) == "33%" and percent(2, 3) == "67%" and percent(1, 8) == "13%"
  expect percent(0, 5) == "0%" and percent(5, 5) == "100%" and percent(0, 0) == "–"
  expect percent(1, 999) == "1%" and percent(998, 999) == "99%"
}

fn traffic_at(name: Str) -> Traffic {
  traffic_through(shop(), shop_study().runs())[named(shop(), name)]
}

test "a label can be right for one task and wrong for another" {
  offers = traffic_at("Offers")
  expect (offers.onward, offers.astray, offers.wrong_turns) == (3, 4, 3)
  expect offers.endings == Split { direct: 0, roundabout: 0, wrong: 0, abandoned: 1 }
  expect traffic_at("Ripe now").endings
    == Split { direct: 1, roundabout: 1, wrong: 2, abandoned: 0 }
}

test "opening a label twice counts once, and coming back to one doesn't count" {
  expect traffic_at("Help").opened() == 1
  expect traffic_at("Home").opened() == 0 and traffic_at("Home").endings.abandoned == 1
}
