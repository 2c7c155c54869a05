// Labels that have the same words can be told apart.
import test_tabs { css }
import ../shared/browsing { open_study }
import ../../rules/menu { Label, Menu, home }

with test_tabs

const twins = """
  Menu:
    Orders
      Track
      Settings
    Account
      Parcels
      Settings
    Help
  Task: Track it
  Answer: Orders > Track
  Answer: Account > Parcels
  Attempt: Ann | New | Orders > Settings | chose
  Attempt: Bo | New | Account > Settings | chose
  Attempt: Cy | New | Account > Settings | chose
  Attempt: Di | New | Help | gave up
  """

test "the ranking and the table give the whole address of a label that has a twin" {
  tab = open_study(twins, 1440, 900)
  expect tab.texts(css(".lures .name")) == ["Account › Settings", "Orders › Settings", "Help"]
  expect tab.texts(css(".lures .count")) == ["2", "1", "1"]
  expect tab.texts(css(".volunteer b")) == ["Ann", "Bo", "Cy", "Di"]
  expect tab.texts(css("tbody td:nth-child(4)"))
    == ["Orders › Settings", "Account › Settings", "Account › Settings", "Help"]
}

test "a long address wraps, and leaves room for the rest of its row" {
  tab = open_study(twins.replace("Account", "Your account and your household"), 1280, 800)
  expect not tab.overflows_horizontally(css(".lures button, .lures small"))
  (table, card) = (tab.bounding_box(css("table")), tab.bounding_box(css(".attempts")))
  expect table.x + table.width <= card.x + card.width
}

test "a numbered twin doesn't take the name of another label" {
  file = """
    Menu:
      Help
      My Box
      My  Box
      My Box (2)
    Task: Get help
    Answer: Help
    Attempt: Ann | New | My  Box | chose
    Attempt: Bo | New | My Box (2) | chose
    """
  expect open_study(file).texts(css("tbody td:nth-child(4)")).map(name => as_read(name))
    == ["My Box (3)", "My Box (2)"]
}

// With so few words, labels often share them. Some can be typed in two ways that read the same.
table Word       | typed: Str    | reads: Str {
  settings       | "Settings"    | "Settings"
  home_again     | "Home"        | "Home"
  my_box         | "My Box"      | "My Box"
  my_box_spaced  | "My  Box"     | "My Box"
  cafe           | "Caf\u{e9}"   | "Café"
  cafe_in_pieces | "Cafe\u{301}" | "Café"
}

fn as_read(text: Str) -> Text {
  var plain = Text(text)
  for word in Word.all { plain = plain.replace(word.typed, word.reads) }
  plain
}

fn outline(menu: Menu, parent: Label) -> Text {
  indent = " ".repeat(menu.depth(parent) + 1)
  branches = menu.children(parent).map(it => "{indent}{menu.name(it)}\n{outline(menu, it)}")
  "{indent}Goal\n{branches.join("")}"
}

// Each label is the first wrong turn in a task of its own, whose answer is beside it.
fn study_of(menu: Menu) -> Text {
  var text = "Menu:\n{outline(menu, home)}"
  for label in menu.labels()[1..] {
    route = menu.route(label).map(step => Text(menu.name(step)))
    text.add("Task: {label}\nAnswer: {(route[..route.size - 1] + ["Goal"]).join(" > ")}\n")
    text.add("Attempt: Ann | New | {route.join(" > ")} | gave up\n")
  }

  text
}

type Additions = List<(u8, Word)> where 1 <= it.size <= 9

test "no two labels read the same, and only a twin loses its short name" (additions: Additions) {
  var menu = Menu()
  for (choice, word) in additions {
    parent = choice % menu.size()
    if menu.child_named(parent, word.typed) is none { _ = menu.add(word.typed, parent) }
  }

  tab = open_study(study_of(menu))
  ranked = tab.texts(css(".lures .name")).map(name => as_read(name))
  expect Set.of(ranked).size == menu.size() - 1
  listed = tab.texts(css("tbody td:nth-child(4)")).map(name => as_read(name))
  expect listed.sorted() == ranked.sorted()
  for label in menu.labels()[1..] {
    (name, address) = (as_read(menu.name(label)), as_read(menu.full_name(label)))
    if menu.labels().count(other => as_read(menu.name(other)) == name) == 1 {
      expect listed[label - 1] == name
    } else if menu.labels()[1..].count(other => as_read(menu.full_name(other)) == address) == 1 {
      expect listed[label - 1] == address
    } else {
      expect listed[label - 1].starts_with(address)
    }
  }
}
