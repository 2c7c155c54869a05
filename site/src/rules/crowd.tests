import ./fixtures { shop, shop_study }

test "a dot follows its path, and shows its outcome only once it has ended" {
  study = shop_study()
  cy = study.runs()[7]
  seats = List.filled_by(9, clicks => seating(study, [cy], clicks)[0])
  expect seats.map(seat => Text(shop().name(seat.place))).join(", ")
    == "Home, Food, Fruit, Food, Home, Offers, Ripe now, Ripe now, Ripe now"
  expect seats.map(seat => seat.status) == [
    :on_path, :on_path, :astray, :on_path, :on_path, :astray, :astray, :done(:wrong), :done(:wrong),
  ]
}

test "each click starts and ends with every dot in its seat" {
  (study, layout, clicks) = (shop_study(), Layout(shop(), 10), each(0..8))
  before = seating(study, study.runs(), clicks)
  after = seating(study, study.runs(), clicks + 1)
  for i in 0..before.size {
    for (phase, seat) in [(0.0, before[i]), (0.95, after[i])] {
      dot = dot_between(layout, before[i], after[i], i, phase)
      slot = layout.slots[seat.place]
      expect (dot.point.x + dot.offset.x - slot.right - seat.offset.x).abs() < 0.001
      expect (dot.point.y + dot.offset.y - slot.y - seat.offset.y).abs() < 0.001
      expect dot.status == seat.status
    }
  }
}

test "a crowd of any size fits beside an item, with a seat for each" {
  dots = each(1, 2, 12, 13, 40, 320)
  offsets = List.filled_by(dots, number => Block(dots, 0).offset_of(number))
  for i, offset in offsets {
    expect 0.0 < offset.x < 58.0 and offset.y.abs() < row_height / 2.0
    expect not offsets[..i].has(offset)
  }
}
