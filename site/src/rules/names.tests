test "labels whose addresses read the same are numbered, past any number that's taken" {
  var menu = Menu()
  for name in ["My Box (2)", "My Box", "My  Box", "my box"] { _ = menu.add(name, home) }
  expect distinct_names(menu) == ["Home", "My Box (2)", "My Box", "My  Box (3)", "my box"]
}

test "letters of different alphabets don't make twins, however alike they look" {
  var menu = Menu()
  for name in ["Box", "B\u{43e}x"] { _ = menu.add(name, home) }
  expect distinct_names(menu) == ["Home", "Box", "B\u{43e}x"]
}

table Piece | text: Str {
  letter    | "e"
  accent    | "\u{301}"
  space     | " "
  no_break  | "\u{a0}"
}

test "a zero-width space changes how no name reads, wherever it is" (pieces: List<(Piece, Bool)>) {
  plain = pieces.map(it => Text(it.0.text)).join("")
  typed = pieces.map(it => "{if it.1 { "\u{200b}" } else { "" }}{it.0.text}").join("")
  expect reading("{typed}\u{200b}") == reading(plain)
}

test "a zero-width space doesn't let two labels pass under one name" {
  var menu = Menu()
  for name in ["Box", "B\u{200b}ox"] { _ = menu.add(name, home) }
  expect distinct_names(menu) == ["Home", "Box", "B\u{200b}ox (2)"]
}
