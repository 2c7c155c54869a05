import ./fixtures { shop_file, shop_study }
import ./study_file { read_study }

test "every selection comes back from its address" {
  study = shop_study()
  filter = Filter {
    task_id: each(none, 0, 1),
    outcome: each(none, :wrong),
    kind: each(none, "New"),
  }

  what_ifs = [WhatIf { task_id: 1, answer: 7 }, WhatIf { task_id: 0, answer: 9 }][..each(0..=2)]
  selection = Selection { filter, label: each(none, 1, 3, 9), what_ifs }
  expect read_selection(study, selection.query(study)) == selection
}

// Each of these means something in an address, or in a what-if's part of it.
table Sign | text: Str {
  and_also | "&also="
  hash     | "#"
  question | "?"
  plus     | "+"
  percent  | "%20"
  space    | " "
  bar      | "|"
  arrow    | " › "
  pear     | "🍐"
}

test "a selection comes back from its address, whatever signs its names have" (
  signs: List<Sign>,
  more: Text,
) {
  words = "a{signs.map(sign => Text(sign.text)).join("")}{more}z".replace("\n", "")
  as_label = words.replace("|", "").replace(">", "").replace("›", "")
  file = shop_file.replace("Buy a loaf", words).replace("Offers", as_label).replace("New", as_label)
  study = read_study(file)
  selection = Selection {
    filter: Filter { task_id: 1, kind: as_label },
    label: 6,
    what_ifs: [WhatIf { task_id: 1, answer: 7 }],
  }

  expect read_selection(study, selection.query(study)) == selection
}

test "names that aren't in the study are ignored" {
  query = "task=Fly&outcome=lucky&users=Cats&label=Home"
  expect read_selection(shop_study(), query) == Selection {}
}

test "a what-if has to be a new item, and counts once" {
  query = ["Food", "Food › Bread", "Help", "Help"].map(name => "also=Buy a loaf|{name}").join("&")
  expect read_selection(shop_study(), query).what_ifs == [WhatIf { task_id: 1, answer: 9 }]
}
