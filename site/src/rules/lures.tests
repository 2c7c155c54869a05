import ./fixtures { listed, shop_study }

test "lures are ranked by first wrong turns, and ties keep the menu's order" {
  expect listed(lures(shop_study().runs())) == "Offers 3, Fruit 1, Vouchers 1, Help 1"
  expect lures([]).is_empty()
}
