import ./study_file { read_study }

table Name      | typed: Str       | reads: Str {
  plain         | "My box"         | "My box"
  doubled_space | "My  box"        | "My box"
  zero_width    | "My box\u{200b}" | "My box"
  lower_case    | "my box"         | "my box"
  accent        | "Caf\u{e9}"      | "Café"
  accent_apart  | "Cafe\u{301}"    | "Café"
}

// Lists each pair by its addresses, having checked that the other direction gives the same pairs.
fn paired(before: Str, after: Str) -> List<Text> {
  [here, there] = [before, after].map(labels => {
    read_study("Menu:\n{labels}\n End\nTask: T\nAnswer: End").menu
  }) else panic("there are two menus")

  (pairs, back) = (pair_labels(here, there), pair_labels(there, here))
  expect pairs.count(it => it is not none) == back.count(it => it is not none)
  var found = List<Text>()
  for label in 1..here.size() - 1 {
    other = pairs[label] else continue
    expect back[other] == label
    found.push("{here.full_name(label)} = {there.full_name(other)}")
  }

  found
}

test "labels pair wherever they come among their siblings" {
  expect paired(" A\n  B\n C", " C\n A\n  D\n  B") == ["A = A", "A › B = A › B", "C = C"]
}

test "a renamed or moved label is two labels, and so is what's under it" {
  expect paired(" A\n  B\n   C\n D", " A\n  X\n   C\n D\n  B\n   C") == ["A = A", "D = D"]
}

test "a label called Home isn't taken for the top of the menu" {
  expect paired(" Home\n  A\n B", " A\n Home\n  B") == ["Home = Home"]
}

test "each step of an address only has to read the same" {
  expect paired(" My box\n  Caf\u{e9}", " My  box\n  Cafe\u{301}")
    == ["My box = My  box", "My box › Caf\u{e9} = My  box › Cafe\u{301}"]
}

test "what's under look-alike siblings pairs only if they do" {
  twins = " My box\n  A\n My  box\n  A\n  B"
  expect paired(twins, " My  box\n  A") == ["My  box = My  box", "My  box › A = My  box › A"]
  expect paired(twins, " My box\n  B") == ["My box = My box"]
  expect paired(twins, " My   box\n  A\n  B") == []
}

test "any siblings pair if they read the same and there's no doubt, or are spelled the same" (
  before: Set<Name>,
  after: Set<Name>,
) {
  var expected = List<Text>(), menus: List<Text> = ["", ""]
  for a in before {
    menus[0].add(" {a.typed}\n")
    alike = Name.all.filter(it => it.reads == a.reads)
    is_clear = alike.count(it => before.has(it)) == 1 and alike.count(it => after.has(it)) == 1
    for b in alike.filter(it => after.has(it) and (is_clear or it == a)) {
      expected.push("{a.typed} = {b.typed}")
    }
  }

  for b in after { menus[1].add(" {b.typed}\n") }
  expect paired(menus[0], menus[1]) == expected
}
