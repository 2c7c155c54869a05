import ./fixtures { listed, shop_study }

test "an attempt can hit several dead ends, but adds only one to each" {
  // Cy went to Help twice. Bo also backed out of Food, which is on the way to the pears.
  expect listed(dead_ends(shop_study().runs())) == "Vouchers 2, Fruit 1, Offers 1, Help 1"
  expect dead_ends([]).is_empty()
}
