import ./fixtures { shop_study }

test "every selection comes back from its address" {
  study = shop_study()
  filter = Filter {
    task_id: each(none, 0, 1),
    outcome: each(none, :wrong),
    kind: each(none, "New"),
  }

  what_ifs = [WhatIf { task_id: 1, answer: 7 }, WhatIf { task_id: 0, answer: 9 }][..each(0..=2)]
  selection = Selection { filter, label: each(none, 1, 3, 9), what_ifs }
  expect read_selection(study, selection.query(study)) == selection
}

test "names that aren't in the study are ignored" {
  query = "task=Fly&outcome=lucky&users=Cats&label=Home"
  expect read_selection(shop_study(), query) == Selection {}
}

test "a what-if has to be a new item, and counts once" {
  query = ["Food", "Food › Bread", "Help", "Help"].map(name => "also=Buy a loaf|{name}").join("&")
  expect read_selection(shop_study(), query).what_ifs == [WhatIf { task_id: 1, answer: 9 }]
}
