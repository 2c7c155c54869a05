import ./fixtures { shop_study }

test "every selection comes back from its address" {
  study = shop_study()
  filter = Filter {
    task_id: each(none, 0, 1),
    outcome: each(none, :wrong),
    kind: each(none, "New"),
  }

  selection = Selection { filter, label: each(none, 1, 3, 9) }
  expect read_selection(study, selection.query(study)) == selection
}

test "names that aren't in the study are ignored" {
  query = "task=Fly&outcome=lucky&users=Cats&label=Home"
  expect read_selection(shop_study(), query) == Selection {}
}
