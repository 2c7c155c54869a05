import ./fixtures { attempt_through, named, shop }
import ./walk { Ending, Walk }

// Judges a search for pears, which are in two places, and says where it first went wrong.
fn pears(places: Str, ending: Ending) -> (Outcome, Text) {
  menu = shop()
  answers = [named(menu, "Pears"), named(menu, "Ripe now")]
  verdict = judge(menu, answers, attempt_through(menu, places, ending))
  (verdict.outcome, verdict.wrong_turn().map(turn => Text(menu.name(turn.to))) else "nowhere")
}

test "going straight to either answer is direct" {
  expect pears("Food, Fruit, Pears", :chose) == (:direct, "nowhere")
  expect pears("Offers, Ripe now", :chose) == (:direct, "nowhere")
}

test "leaving one right branch for another is roundabout, but isn't a wrong turn" {
  expect pears("Food, Fruit, Food, Home, Offers, Ripe now", :chose) == (:roundabout, "nowhere")
}

test "only the first of several wrong turns counts" {
  expect pears("Food, Bread, Food, Home, Help", :chose) == (:wrong, "Bread")
  expect pears("Help, Home, Food, Bread, Food, Fruit, Pears", :chose) == (:roundabout, "Help")
}

test "passing through an answer doesn't make a wrong choice right" {
  expect pears("Food, Fruit, Pears, Fruit, Plums", :chose) == (:wrong, "Plums")
}

test "giving up is abandoning, wherever it happens" {
  expect pears("", :gave_up) == (:abandoned, "nowhere")
  expect pears("Food, Fruit, Pears", :gave_up) == (:abandoned, "nowhere")
  expect pears("Offers, Vouchers, Offers", :gave_up) == (:abandoned, "Vouchers")
}

// The positions of the clicks that were dead ends, in a search for pears.
fn dead_end_clicks(places: Str) -> List<Int> {
  menu = shop()
  answers = [named(menu, "Pears"), named(menu, "Ripe now")]
  verdict = judge(menu, answers, attempt_through(menu, places, :gave_up))
  List.filled_by(verdict.steps.size, at => at).filter(at => verdict.is_dead_end(at))
}

test "a wrong click is a dead end each time that it's at once undone, and only then" {
  expect dead_end_clicks("Help, Home, Help, Home, Help") == [0, 2]
  expect dead_end_clicks("Offers, Vouchers, Offers, Home") == [1]
  expect dead_end_clicks("").is_empty()
}

test "a step toward either answer is no dead end, even if it's at once undone" {
  expect dead_end_clicks("Food, Home, Offers, Ripe now, Offers, Home").is_empty()
}

// The model knows nothing of branches. It only counts the clicks from each label to an answer.
fn distances_to(menu: Menu, answer: Label) -> List<Int> {
  var distances = List.filled(menu.size(), menu.size())
  distances[answer] = 0
  for _ in menu.labels() {
    for label in menu.labels() {
      parent = menu.parent(label) else continue
      distances[label] = min(distances[label], distances[parent] + 1)
      distances[parent] = min(distances[parent], distances[label] + 1)
    }
  }

  distances
}

test "verdicts agree with counting distances" (parents: [u8; 9], picks: [u8; 2], moves: List<u8>) {
  var menu = Menu(), walk = Walk()
  for parent in parents { _ = menu.add("", parent % menu.size()) }
  items = menu.labels().filter(label => menu.is_item(label))
  answers = picks.map(pick => items[pick % items.size])
  for move in moves {
    var exits = menu.children(walk.place())
    if menu.parent(walk.place()) is some(parent) { exits.push(parent) }
    expect walk.go_to(menu, exits[move % exits.size])
  }

  ending: Ending = if menu.is_item(walk.place()) { :chose } else { :gave_up }
  verdict = judge(menu, answers, Attempt { walk, ending })

  depths = distances_to(menu, home)
  distances = answers.map(answer => distances_to(menu, answer))
  expect verdict.wrong_turn_at == walk.clicks.find_where(click => {
    depths[click.to] > depths[click.from] and distances.all(to => to[click.to] > to[click.from])
  })

  is_found = answers.has(walk.place())
  expect verdict.outcome.is_success() == is_found
  expect (verdict.outcome == :direct) == (is_found and moves.size == depths[walk.place()])
}
