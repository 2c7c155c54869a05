// Which task or label of one round is which of the other's.
import ./menu { Label, Menu, home }
import ./names { reading }
import ./study { Study }

spec fn is_only(words: [Text], at: Int) -> Bool {
  every other in 0..words.size { other == at or words[other] != words[at] }
}

spec fn is_only_match(here: [Text], there: [Text], i: Int, j: Int) -> Bool {
  here[i] == there[j] and is_only(here, i) and is_only(there, j)
}

// Where each of the words is, or none if it's there more than once.
fn only_places(words: [Text]) -> Map<Text, Size?> {
  var places = Map<Text, Size?>()
  for at, word in words {
    places[word] = if places.has(word) { none } else { at }
  }

  places
}

fn only_matches(here: [Text], there: [Text]) -> List<Size?> {
  claim result.size == here.size
  claim every i, it in result {
    every j: Size {
      (it == j) == (j < there.size and is_only_match(here, there, i, j))
    }
  }

  (own, others) = (only_places(here), only_places(there))
  here.map(word => if own.get(word) is some(some(_)) { try others.get(word) } else { none })
}

// The position in `there` of each name in `here`. Names pair if they read the same, but where
// either list has look-alikes, those pair only by their exact spelling.
pub fn pair_names(here: [Text], there: [Text]) -> List<Size?> {
  claim result.size == here.size
  claim every i, it in result {
    every j: Size {
      (it == j)
        == (j < there.size
          and (is_only_match(
            here.map(name => reading(name)),
            there.map(name => reading(name)),
            i,
            j,
          ) or is_only_match(here, there, i, j)))
    }
  }

  alike = only_matches(here.map(name => reading(name)), there.map(name => reading(name)))
  exact = only_matches(here, there)
  List.filled_by(here.size, i => if alike[i] is not none { alike[i] } else { exact[i] })
}

// Each task of `here`, as it's known in `there`.
pub fn pair_tasks(here: Study, there: Study) -> List<Size?> {
  claim result.size == here.tasks.size
  claim every id, it in result {
    if it is some(other) {
      other < there.tasks.size and reading(there.tasks[other].name) == reading(here.tasks[id].name)
    }
  }

  pair_names(here.tasks.map(it => it.name), there.tasks.map(it => it.name))
}

// Each label of `here`, as it's known in `there`. Two labels can only pair if their parents do.
pub fn pair_labels(here: Menu, there: Menu) -> List<Label?> {
  claim result.size == here.size() and result[home] == home

  // A label that was renamed or moved is never taken for its old self.
  claim every label in 1..here.size() {
    if result[label] is some(other) {
      reading(there.name(other)) == reading(here.name(label))
        and here.parent(label) is some(parent)
        and there.parent(other) is not none
        and there.parent(other) == result[parent]
    }
  }

  var pairs = List<Label?>.filled(here.size(), none)
  pairs[home] = home
  for parent in 0..here.size() {
    other_parent = pairs[parent] else continue
    (own, others) = (here.children(parent), there.children(other_parent))
    for i, found in pair_names(names_of(here, own), names_of(there, others)) {
      if found is some(j) { pairs[own[i]] = others[j] }
    }
  }

  pairs
}

fn names_of(menu: Menu, labels: [Label]) -> List<Text> {
  labels.map(label => Text(menu.name(label)))
}
