test "labels never overlap or leave the drawing" (parents: List<u8>, name: Text, attempts: Size) {
  var menu = Menu()
  for parent in parents[..min(parents.size, 30)] { _ = menu.add(name, parent % menu.size()) }
  layout = Layout(menu, attempts)
  for i, a in layout.slots {
    expect 0.0 <= a.left < a.right < layout.width and 11.0 < a.y < layout.height - 11.0
    for b in layout.slots[..i] {
      expect a.right < b.left or b.right < a.left or (a.y - b.y).abs() >= row_height
    }
  }
}

test "twice the traffic is twice as wide" {
  expect ribbon_width(30, 30) == 21.0 and ribbon_width(15, 30) == 10.5
  expect ribbon_width(0, 30) == 0.0 and ribbon_width(1, 900) == 1.2
}
