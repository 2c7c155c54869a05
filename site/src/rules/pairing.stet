// Which task or label of one round is which of the other's.
import ./menu { Label, Menu, home }
import ./names { reading }
import ./study { Study }

spec fn is_only(words: [Text], at: Int) -> Bool {
  every other in 0..words.size { other == at or words[other] != words[at] }
}

spec fn is_only_match(here: [Text], there: [Text], i: Int, j: Int) -> Bool {
  here[i] == there[j] and is_only(here, i) and is_only(there, j)
}

// Whether `places` is right about the first `count` words.
spec fn are_places_in(places: Map<Text, Size?>, words: [Text], count: Int) -> Bool {
  (every at in 0..count { places.has(words[at]) }) and every word, place in places {
    match place {
      some(at) => at < count
        and words[at] == word
        and every other in 0..count { other == at or words[other] != word }
      none => any later in 0..count {
        words[later] == word and any earlier in 0..later { words[earlier] == word }
      }
    }
  }
}

// Where each of the words is, or none if it's there more than once.
fn only_places(words: [Text]) -> Map<Text, Size?> {
  claim are_places_in(result, words, words.size)

  var places = Map<Text, Size?>()
  for at, word in words {
    places[word] = if places.has(word) { none } else { at }
  }

  places
}

fn only_matches(here: [Text], there: [Text]) -> List<Size?> {
  claim result.size == here.size
  claim every i, it in result {
    every j: Size {
      (it == j) == (j < there.size and is_only_match(here, there, i, j))
    }
  }

  (own, others) = (only_places(here), only_places(there))
  here.map(word => if own.get(word) is some(some(_)) { try others.get(word) } else { none })
}

// Names pair if they read the same, but where either list has look-alikes, those pair only by their
// exact spelling.
spec fn names_pair(here: [Text], there: [Text], i: Int, j: Int) -> Bool {
  own = here.map(name => reading(name))
  others = there.map(name => reading(name))
  0 <= j < there.size and (is_only_match(own, others, i, j) or is_only_match(here, there, i, j))
}

// The position in `there` of each name in `here`.
fn pair_names(here: [Text], there: [Text]) -> List<Size?> {
  claim result.size == here.size
  claim every i, it in result {
    every j: Size { (it == j) == names_pair(here, there, i, j) }
  }

  alike = only_matches(here.map(name => reading(name)), there.map(name => reading(name)))
  exact = only_matches(here, there)
  List.filled_by(here.size, i => if alike[i] is not none { alike[i] } else { exact[i] })
}

pub spec fn tasks_pair(here: Study, there: Study, i: Int, j: Int) -> Bool {
  names_pair(here.tasks.map(it => it.name), there.tasks.map(it => it.name), i, j)
}

// Each task of `here`, as it's known in `there`.
pub fn pair_tasks(here: Study, there: Study) -> List<Size?> {
  claim result.size == here.tasks.size
  claim every i, it in result {
    every j: Size { (it == j) == tasks_pair(here, there, i, j) }
  }

  // A task is never set beside one with another name.
  claim every id, it in result {
    if it is some(other) {
      other < there.tasks.size and reading(there.tasks[other].name) == reading(here.tasks[id].name)
    }
  }

  pair_names(here.tasks.map(it => it.name), there.tasks.map(it => it.name))
}

// Each label that has a pair reads the same as it, and their parents are a pair too.
spec fn keep_their_addresses(here: Menu, there: Menu, pairs: [Label?]) -> Bool {
  pairs.size == here.size() and pairs[home] == home and every label in 1..here.size() {
    if pairs[label] is some(other) {
      there.parent(other) is some(other_parent)
        and here.parent(label) is some(parent)
        and pairs[parent] == other_parent
        and reading(there.name(other)) == reading(here.name(label))
    }
  }
}

spec fn have_no_pairs_from(menu: Menu, pairs: [Label?], first_parent: Int) -> Bool {
  every label in 1..menu.size() {
    if menu.parent(label) is some(parent) and parent >= first_parent { pairs[label] is none }
  }
}

// Each label of `here`, as it's known in `there`.
pub fn pair_labels(here: Menu, there: Menu) -> List<Label?> {
  // A label that was renamed or moved is never taken for its old self.
  claim keep_their_addresses(here, there, result)

  var pairs = List<Label?>.filled(here.size(), none)
  pairs[home] = home
  for parent in 0..here.size() {
    invariant keep_their_addresses(here, there, pairs) and have_no_pairs_from(here, pairs, parent)

    other_parent = pairs[parent] else continue
    (own, others) = (here.children(parent), there.children(other_parent))
    for i, found in pair_names(names_of(here, own), names_of(there, others)) {
      invariant keep_their_addresses(here, there, pairs) and pairs[parent] == other_parent

      if found is some(j) { pairs[own[i]] = others[j] }
    }
  }

  pairs
}

fn names_of(menu: Menu, labels: [Label]) -> List<Text> {
  labels.map(label => Text(menu.name(label)))
}
