// What to call a label in a list, where there's no tree to say which one is meant.
import unicode
import ./menu { Label, Menu, home }

// A reader can't see extra spaces, zero-width ones, or whether an accent was typed apart from its
// letter. A zero-width space goes first, since it could be between the two.
pub fn reading(name: Str) -> Text {
  unicode.words(unicode.nfc(name.replace("\u{200b}", ""))).join(" ")
}

// Goes with a place wherever it's given as right for a task, so that a what-if can't pass for fact.
pub fn noted(words: Str, is_supposed: Bool) -> Text {
  if is_supposed { "{words} (supposed)" } else { words }
}

// Each label's name, or its whole address if its words occur more than once in the menu. If even
// the addresses read the same, the later ones are numbered.
pub fn distinct_names(menu: Menu) -> List<Text> {
  claim result.size == menu.size()

  // Home is left out, since it's never a wrong turn.
  claim every later in 1..result.size {
    every earlier in 1..later { reading(result[earlier]) != reading(result[later]) }
  }

  // A name that's made up for one label is never the real name or address of another.
  claim every label in 1..result.size { can_stand_for(menu, label, result[label]) }

  readings = menu.labels().map(label => reading(menu.name(label)))
  addresses = menu.labels().map(label => reading(menu.full_name(label)))
  var names: List<Text> = [menu.name(home)], taken = Set<Text>()
  for label in 1..menu.size() {
    invariant every done in 1..names.size { taken.has(reading(names[done])) }

    has_twin = readings.count(other => other == readings[label]) > 1
    unnumbered: Text = if has_twin { menu.full_name(label) } else { menu.name(label) }
    var name = unnumbered, number = 1
    while taken.has(reading(name))
        or (name != unnumbered and (readings.has(reading(name)) or addresses.has(reading(name)))) {
      number += 1
      name = "{unnumbered} ({number})"
    }

    taken.add(reading(name))
    names.push(name)
  }

  names
}

// Each label's whole address, numbered as above if an earlier one reads the same.
pub fn distinct_addresses(menu: Menu) -> List<Text> {
  names = distinct_names(menu)
  menu.labels().map(label => if names[label] == menu.name(label) {
    menu.full_name(label)
  } else {
    names[label]
  })
}

spec fn can_stand_for(menu: Menu, label: Label, name: Text) -> Bool {
  name == menu.name(label) or name == menu.full_name(label) or every other in 0..menu.size() {
    reading(name) != reading(menu.name(other)) and reading(name) != reading(menu.full_name(other))
  }
}
