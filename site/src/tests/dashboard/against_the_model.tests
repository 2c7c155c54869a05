// The page says what the model does, on drawn studies, whatever is chosen and supposed.
import random { Rng }
import test_tabs { BrowserTab, css }
import url
import ../shared/browsing { choose, dialog_back, node, open_study, press_in_dialog }
import ../shared/model {
  Model, Picks, Visit, address_of, draw_model, draw_visit, name_of, one_of, outcomes, parent_of,
}
import ../shared/readers { figures, outcome_counts, ribbon }

with test_tabs

// No drawn study is large enough for a share to round to 0% or 100%.
fn share(part: Int, whole: Int) -> Text {
  if whole == 0 { "–" } else { "{(100.0 * F64(part) / F64(whole)).round().to_fixed(0)}%" }
}

fn success_rate(model: Model, picks: Picks) -> Text {
  split = model.split(model.passing(Picks { ..picks, outcome: none }))
  share(split[0] + split[1], split.sum())
}

// Reads the number from a style such as "width: 62.5%;".
fn style_number(tab: BrowserTab, selector: Str) -> F64 {
  style = tab.attribute(css(selector), "style") else ""
  (style.cut(':').1 else "").replace("%", "").replace(";", "").trim().to_float()
    else panic("{style}")
}

fn is_as_long(tab: BrowserTab, bar: Str, part: Int, whole: Int) -> Bool {
  (style_number(tab, bar) - 100.0 * F64(part) / F64(whole)).abs() < 0.01
}

fn check_filters(tab: BrowserTab, model: Model) {
  picks = model.picks
  expect tab.texts(css("#tasks .choice"))
    == ["All tasks {success_rate(model, Picks { ..picks, task_id: none })}"] + model.task_ids()
      .map(id => "Task {id} {success_rate(model, Picks { ..picks, task_id: id })}")
  expect tab.texts(css("#kinds .choice"))
    == ["Everyone {success_rate(model, Picks { ..picks, kind: none })}"]
      + model.kinds_in_use().map(kind => "{kind} {success_rate(model, Picks { ..picks, kind })}")
  expect tab.texts(css(".choice[aria-pressed=true] .name"))
    == [picks.task_id.map(id => "Task {id}") else "All tasks", picks.kind else "Everyone"]

  split = model.split(model.passing(Picks { ..picks, outcome: none }))
  labeled = List.filled_by(4, i => "{outcomes[i]} {share(split[i], split.sum())}")
  expect outcome_counts(tab) == split.map(count => "{count}")
  expect tab.texts(css(".outcome .name")) == labeled
  expect tab.texts(css(".outcome[aria-pressed=true] .name"))
    == labeled.filter(it => picks.outcome == Text(it.cut(' ').0))

  // The bar under the chosen task divides as the tiles do.
  for i, outcome in outcomes {
    part = "#tasks [aria-pressed=true] [data-outcome={outcome.lower_ascii()}]"
    drawn = if tab.count(css(part)) == 0 { 0.0 } else { style_number(tab, part) }
    expect drawn == F64(split[i])
  }
}

fn check_headline(tab: BrowserTab, model: Model) {
  if model.picks.task_id is some(task_id) {
    expect tab.texts(css(".headline h2")) == ["“Find {task_id}.”"]
    expect tab.texts(css(".answers li"))
      == model.answers(task_id).map(it => model.noted(task_id, it, address_of(it)))
    expect tab.count(css(".answers .supposed")) == model.supposed(task_id).size
  } else {
    people = Set.of(model.visits.map(visit => visit.name)).size.with_noun("volunteer", "volunteers")
    tasks = model.task_ids().size.with_noun("task", "tasks")
    expect tab.texts(css(".headline p"))[0].starts_with("{people} tried {tasks} in")
  }

  changed = model.task_ids().filter(id => not model.supposed(id).is_empty())
  expect tab.texts(css(".what-ifs p")) == changed.map(task_id => {
    places = model.supposed(task_id).map(it => address_of(it)).join(" and ")
    after = success_rate(model, Picks { task_id })
    before = success_rate(Model { ..model, what_ifs: [] }, Picks { task_id })
    "If “Task {task_id}” were also in {places}, {after} of everyone would have found it, up from {before}."
  })
}

// Lists each label at which `counts` is true of any visit, as `figures` reads them from the tree.
fn counted(model: Model, visits: [Visit], counts: fn(Visit, Str) -> Bool) -> Text {
  var parts = List<Text>()
  for label in [""] + model.labels {
    count = visits.count(visit => counts(visit, label))
    if count > 0 { parts.push("{name_of(label)} {count}") }
  }

  parts.join(", ")
}

// Real and supposed destinations each have their own mark and their own name, and no other label
// has a picture.
fn check_destinations(tab: BrowserTab, model: Model, task_id: Int?) {
  real = task_id.map(id => model.recorded_answers[id]) else []
  supposed = task_id.map(id => model.supposed(id)) else []
  expect tab.texts(css(".node.answer .name")) == real.sorted()
  expect tab.texts(css(".node.supposed .name")) == supposed.sorted()
  expect tab.count(css(".pill svg")) == real.size + supposed.size
    and tab.count(css(".answer .pill svg, .supposed .pill svg")) == real.size + supposed.size
  for label in real + supposed {
    expect tab.name_of(button_of(label)) == model.noted(task_id, label, address_of(label))
  }
}

fn button_of(label: Str) -> Text { css(".node[data-label='{address_of(label)}'] button") }

fn check_tree(tab: BrowserTab, model: Model) {
  visits = model.shown()
  expect figures(tab, ".visitors")
    == counted(model, visits, (visit, label) => visit.places.has(label))
  expect figures(tab, ".wrong-turns")
    == counted(model, visits, (visit, label) => model.wrong_turn(visit) == Text(label))
  for (badge, among) in [
    ("direct", outcomes[..2]),
    ("wrong", outcomes[2..3]),
    ("abandoned", outcomes[3..]),
  ] {
    expect figures(tab, "[data-outcome={badge}]")
      == counted(model, visits, (it, label) => it.end() == label and among.has(model.outcome(it)))
  }

  check_destinations(tab, model, model.picks.task_id)
  expect tab.texts(css(".node.unvisited .name"))
    == ([""] + model.labels)
      .filter(label => visits.all(it => not it.places.has(label)))
      .map(it => name_of(it))

  // A lure stands out if it has over a quarter as many wrong turns as the worst.
  lures = model.ranked(visits, (visit, label) => model.wrong_turn(visit) == Text(label))
  expect tab.texts(css(".node.lure .name"))
    == lures.filter(it => 4 * it.1 > lures[0].1).map(it => it.0).sorted()

  // The busiest ribbon is 21 wide, unless it has fewer than four attempts.
  busiest = model.labels.map(label => visits.count(it => it.places.has(label))).max() else 0
  each_adds = 21.0 / F64(max(busiest, 4))
  for label in model.labels {
    opened = visits.filter(visit => visit.places.has(label))
    right = opened.count(visit => model.is_right(visit.task_id, label))
    expected = [if right < opened.size { opened.size } else { 0 }, right]
    drawn = ribbon(tab, address_of(label)).map(width => width.to_float() else panic("a width"))
    expect drawn.map(width => (width / each_adds).round()) == expected.map(count => F64(count))
    name = model.noted(model.picks.task_id, label, address_of(label))
    expect tab.attribute(css(".pill[aria-label='{name}']"), "data-tip") == tooltip(model, label)
  }
}

fn tooltip(model: Model, label: Str) -> Text {
  opened = model.shown().filter(visit => visit.places.has(label))
  endings = model.split(opened.filter(visit => visit.end() == label))
  parts = [
    "{opened.count(visit => model.is_right(visit.task_id, label))} on a right path",
    "{opened.count(visit => not model.is_right(visit.task_id, label))} astray",
    "{opened.count(visit => model.wrong_turn(visit) == Text(label))} first went wrong here",
    "{endings[0] + endings[1]} found it",
    "{endings[2]} chose it wrongly",
    "{endings[3]} gave up here",
  ]

  said = parts.filter(part => not part.starts_with("0 ")).join(", ")
  name = model.noted(model.picks.task_id, label, label)
  "{name}: {if opened.is_empty() { "nobody opened it" } else { said }}"
}

fn check_places(tab: BrowserTab, list: Str, places: [(Text, Int)]) {
  check_lines(tab, list, places.map(((label, count)) => "{address_of(label)} {count}"))
}

// A list of places starts with four, and opens out to the rest.
fn check_lines(tab: BrowserTab, list: Str, lines: [Text]) {
  if lines.size <= 4 {
    expect tab.texts(css("{list} .place")) == lines and tab.count(css("{list} .more")) == 0
    return
  }

  expect tab.texts(css("{list} .place")) == lines[..4]
  tab.click(css("{list} .more", text: "Show {lines.size - 4} more"))
  expect tab.texts(css("{list} .place")) == lines
  tab.click(css("{list} .more", text: "Show fewer"))
}

fn what_if_button(task_id: Int, item: Str) -> Text {
  "What if “Task {task_id}” were also in {address_of(item)}?"
}

// Each place where `visits` expected the task's item is offered as a what-if for that task.
fn check_expected(tab: BrowserTab, model: Model, list: Str, task_id: Int, visits: [Visit]) {
  places = model.expected(visits)
  check_places(tab, list, places)
  for (item, _) in places[..min(places.size, 4)] {
    expect tab.count(css("{list} [aria-label='{what_if_button(task_id, item)}']")) == 1
  }
}

fn check_ranking(tab: BrowserTab, model: Model) {
  visits = model.shown()
  strayed = visits.count(visit => model.wrong_turn(visit) is not none)
  expect tab.texts(css(".panel header p"))
    == ["{strayed} of {visits.size.with_noun("attempt", "attempts")} left the right path."]

  lures = model.ranked(visits, (visit, label) => model.wrong_turn(visit) == Text(label))
  expect tab.texts(css(".lures li")) == lures.map(((label, count)) => {
    caught = model.task_ids().filter(id => {
      visits.any(visit => visit.task_id == id and model.wrong_turn(visit) == label)
    })

    context = if model.picks.task_id is some(id) {
      right = model.children(parent_of(label)).filter(sibling => model.is_right(id, sibling))
      "instead of {right.map(it => model.noted(id, it, it)).join(" or ")}"
    } else if caught.size == 1 {
      "in “Task {caught[0]}”"
    } else {
      "in {caught.size} tasks"
    }

    "{label} {count} {context}"
  })

  for i, (_, count) in lures {
    expect is_as_long(tab, ".lures li:nth-child({i + 1}) .bar", count, lures[0].1)
  }

  match model.picks.task_id {
    some(task_id) => check_expected(tab, model, ".expected", task_id, visits)
    none => expect tab.count(css(".expected")) == 0
  }
}

fn check_dead_ends(tab: BrowserTab, model: Model) {
  dead_ends = model.dead_ends(model.shown())
  check_lines(tab, ".dead-ends", dead_ends.map(((label, count)) => "{label} {count}"))
  expect tab.is_visible("Nobody hit a dead end.") == dead_ends.is_empty()
}

// Reads the table a page at a time, and leaves it on its last.
fn check_table(tab: BrowserTab, model: Model) {
  if model.shown().is_empty() { expect tab.count(css(".volunteer")) == 0 }
  var is_first_page = true
  for visits in model.shown().chunks(10) {
    if not is_first_page { tab.click("Next page") }
    is_first_page = false
    expect tab.texts(css(".volunteer")) == visits.map(visit => "{visit.name} {visit.kind}")
    expect tab.texts(css("tbody td:nth-child(2)")) == visits.map(visit => "Task {visit.task_id}")
    expect tab.texts(css("tbody .verdict")) == visits.map(visit => model.outcome(visit))
    for outcome in outcomes {
      expect tab.texts(css("tbody [data-outcome={outcome.lower_ascii()}]"))
        == visits.map(visit => model.outcome(visit)).filter(it => it == outcome)
    }

    expect tab.texts(css("tbody td:nth-child(4)"))
      == visits.map(visit => model.wrong_turn(visit) else "None")

    expect tab.texts(css(".trail [data-mark]")) == visits.flat_map(visit => visit.opened())
    expect tab.texts(css(".trail [data-mark=astray]"))
      == visits.flat_map(it => it.opened().filter(label => not model.is_right(it.task_id, label)))
    expect tab.texts(css(".trail .first")) == visits.filter_map(visit => model.wrong_turn(visit))
    expect tab.texts(css(".trail .struck")) == visits.flat_map(visit => model.struck(visit))
    expect tab.count(css(".trail .back")) == visits.sum(it => it.places.size - 1 - it.opened().size)
    expect tab.count(css(".trail", showing: "Opened nothing"))
      == visits.count(it => it.opened().is_empty())
  }
}

fn check_page(tab: BrowserTab, model: Model) {
  check_filters(tab, model)
  check_headline(tab, model)
  check_tree(tab, model)
  check_ranking(tab, model)
  check_dead_ends(tab, model)
  check_table(tab, model)
}

// Opens a drawn study by a link that has up to three what-ifs, mostly for items that were chosen.
fn open_drawn(edit rng: Rng) -> (BrowserTab, Model) {
  var model = draw_model(edit rng), query = ""
  for _ in 0..rng.below(4) {
    task_id = one_of(edit rng, model.task_ids())
    chosen = model.passing(Picks { task_id, outcome: "Wrong" }).map(visit => visit.end())
    item = one_of(edit rng, chosen + chosen + model.items())
    url.add_param(edit query, "also", "Task {task_id}|{address_of(item)}")
    if not model.answers(task_id).has(item) { model.what_ifs.push((task_id, item)) }
  }

  (open_study(model.file(), address: "/#{query}"), model)
}

// A second click on a choice clears it.
fn toggled<T: Equal + Copy>(chosen: T?, clicked: T) -> T? {
  if chosen == clicked { none } else { clicked }
}

fn click_a_filter(tab: BrowserTab, edit model: Model, edit rng: Rng) {
  match rng.below(8) {
    0 | 1 => {
      outcome = one_of(edit rng, outcomes)
      choose(tab, outcome)
      model.picks.outcome = toggled(model.picks.outcome, outcome)
    }
    2 | 3 if not model.visits.is_empty() => {
      kind = one_of(edit rng, model.kinds_in_use())
      choose(tab, kind)
      model.picks.kind = toggled(model.picks.kind, kind)
    }
    4 if model.picks.task_id is not none => {
      choose(tab, "All tasks")
      model.picks.task_id = none
    }
    5 if model.picks.kind is not none => {
      choose(tab, "Everyone")
      model.picks.kind = none
    }
    else => {
      task_id = one_of(edit rng, model.task_ids())
      choose(tab, "Task {task_id}")
      model.picks.task_id = toggled(model.picks.task_id, task_id)
    }
  }
}

test "every figure agrees with the model after each click, a reload and Back" (seed: u32) {
  set_time_limit(120s)
  var rng = random.new(seed)
  (tab, first) = open_drawn(edit rng)
  var model = first, before = first
  check_page(tab, model)
  for _ in 0..3 {
    before = model
    click_a_filter(tab, edit model, edit rng)
    check_page(tab, model)
  }

  tab.reload()
  check_filters(tab, model)
  tab.back()
  check_page(tab, before)
}

// Checks the one report that `report` selects, which is for `visits`, all at one task.
fn check_report(tab: BrowserTab, model: Model, report: Str, label: Str, visits: [Visit]) {
  task_id = visits[0].task_id
  is_lure = not model.is_right(task_id, label)
  opened = visits.filter(visit => visit.places.has(label))
  followed = visits.filter(visit => visit.places.has(label) or not is_lure)
  if tab.count(css("{report}[open]")) == 0 { tab.click(css("{report} summary")) }
  expect tab.texts(css("{report} summary"))
    == ["{model.noted(task_id, label, "Task {task_id}")} {opened.size} of {visits.size}"]
  expect is_as_long(tab, "{report} .meter span", opened.size, visits.size)
  expect (tab.count(css("{report}.lure")) == 1) == is_lure
  expect tab.is_visible(css("{report} > button")) == (model.picks.task_id != task_id)

  split = model.split(followed)
  first_turns = visits.count(visit => model.wrong_turn(visit) == Text(label))
  start = if is_lure {
    "{opened.size} opened it, {first_turns} as their first wrong turn. In the end"
  } else {
    "{opened.size} opened it. Of all {visits.size}"
  }

  expect tab.texts(css("{report} .story")) == [
    "{start}, {split[0] + split[1]} found the item, {split[2]} chose wrongly and {split[3]} gave up.",
  ]

  backed_out =
    model.ranked(followed, (it, place) => place.starts_with(label) and it.backed_out_at(place))
  check_places(tab, "{report} .backed-out", backed_out)
  check_expected(tab, model, "{report} .expected", task_id, followed)
  for (list, heading, places) in [
    (".truth", "It's really in", model.recorded_answers[task_id]),
    (".supposed", "Supposed, in a what-if", model.supposed(task_id)),
  ] {
    expected: List<Text> = if places.is_empty() { [] } else { [heading] }
    expect tab.texts(css("{report} {list} h4, {report} {list} li"))
      == expected + places.map(it => address_of(it))
  }
}

fn check_label(tab: BrowserTab, model: Model, label: Str) {
  by_task = model.task_ids().map(task_id => model.passing(Picks { ..model.picks, task_id }))
  tried = by_task.filter(visits => not visits.is_empty())
  served = tried.filter(visits => model.is_right(visits[0].task_id, label))
  attracted = tried
    .filter(visits => not served.has(visits) and visits.any(visit => visit.places.has(label)))
    .sorted_by(visits => -Int(visits.count(visit => visit.places.has(label))))

  var scope = "In {address_of(parent_of(label))} · all tasks"
  if model.picks.kind is some(kind) { scope.add(" · {kind}") }
  if model.picks.outcome is some(outcome) { scope.add(" · {outcome.lower_ascii()} attempts") }
  expect tab.texts(css(".panel h2, .panel header p")) == [label, scope]
  for (group, tasks) in [("#attracts", attracted), ("#serves", served)] {
    expect tab.count(css("{group} .report")) == tasks.size
    for i, visits in tasks {
      check_report(tab, model, "{group} .report:nth-of-type({i + 1})", label, visits)
    }
  }
}

test "a label's reports agree with the model, before and after a what-if" (seed: u32) {
  set_time_limit(120s)
  var rng = random.new(seed)
  (tab, first) = open_drawn(edit rng)
  var model = first
  for _ in 0..rng.below(3) { click_a_filter(tab, edit model, edit rng) }
  label = one_of(edit rng, model.labels + model.visits.flat_map(visit => visit.opened()))
  tab.click(button_of(label))
  check_label(tab, model, label)

  // Each report is open by now, and offers a what-if for each place where the item was expected.
  offered = model.task_ids()
    .flat_map(id => model.items().map(item => (id, item)))
    .filter(it => { tab.is_visible(what_if_button(it.0, it.1)) })

  what_if = rng.choice(offered) else return
  tab.click(what_if_button(what_if.0, what_if.1))
  model.what_ifs.push(what_if)
  check_label(tab, model, label)
  check_headline(tab, model)
}

// Drags a replay of `visits` to `clicks`, and counts the dots of each color.
fn check_dots(tab: BrowserTab, model: Model, visits: [Visit], clicks: Int) {
  tab.type("Clicks made", "{clicks}")
  statuses = visits.map(visit => {
    place = visit.places.get(clicks) else return model.outcome(visit).lower_ascii()
    if model.is_right(visit.task_id, place) { "on-path" } else { "astray" }
  })

  all: List<Text> = ["on-path", "astray", "direct", "roundabout", "wrong", "abandoned"]
  expect all.map(status => (status, tab.count(css(".dots [data-status={status}]"))))
    == all.map(status => (status, Int(statuses.count(it => it == status))))
}

// Checks the replay of one person, which has just begun, and then looks at it after `clicks`.
fn check_replay(tab: BrowserTab, model: Model, visit: Visit, clicks: Int) {
  (outcome, turn) = (model.outcome(visit), model.wrong_turn(visit))
  reason = match turn {
    some(label) => "Left the right path at {name_of(parent_of(label))}, for {label}."
    none => if outcome == "Direct" { "Went straight there." } else { "Never left a right path." }
  }

  expect tab.texts(css(".panel h2, .panel header p"))
    == [visit.name, "{visit.kind} · Task {visit.task_id}"]
  expect tab.texts(css(".ruling")) == ["{outcome} {reason}"]
  expect tab.attribute(css(".ruling .verdict"), "data-outcome") == outcome.lower_ascii()
  check_destinations(tab, model, visit.task_id)
  expect figures(tab, ".visitors") == counted(model, [visit], (it, label) => it.places.has(label))

  var lines = List<Text>(), astray = List<Text>()
  for i in 1..visit.places.size {
    place = visit.places[i]
    if place.size < visit.places[i - 1].size {
      lines.push("Back to {name_of(place)}")
    } else if model.is_right(visit.task_id, place) {
      lines.push("Opened {place}")
    } else {
      astray.push(
        if astray.is_empty() { "Opened {place} First wrong turn" } else { "Opened {place}" }
      )
      lines.push(astray[astray.size - 1])
    }
  }

  lines.push("{if visit.gave_up { "Gave up at" } else { "Chose" }} {name_of(visit.end())}")
  expect tab.texts(css(".clicks li")) == lines
  expect tab.texts(css(".clicks [data-mark=astray]")) == astray

  check_dots(tab, model, [visit], clicks)
  place = visit.places.get(clicks) else visit.end()
  expect tab.texts(css(".seen .bar b, .seen .option")) == [name_of(place)] + model.children(place)
  expect tab.texts(css(".clicks .later")) == lines[clicks..]

  // The screen points out the next press. Back has a picture in place of words.
  hint: List<Text> = match visit.places.get(clicks + 1) {
    some(next) => [if next.size > place.size { next } else { "" }]
    none if clicks == visit.places.size => []
    none => [if visit.gave_up { "I give up" } else { "I'd find it here" }]
  }

  expect tab.texts(css(".seen .hint")) == hint
}

fn take_test(tab: BrowserTab, model: Model, visit: Visit) {
  tab.click("Take the test")
  for _ in 0..(visit.task_id - (model.picks.task_id else 0)).floor_mod(model.task_ids().size) {
    tab.click("Try another task")
  }

  expect tab.texts(css("dialog h2")) == ["“Find {visit.task_id}.”"]

  for i in 1..visit.places.size {
    is_back = visit.places[i].size < visit.places[i - 1].size
    if is_back { tab.click(dialog_back) } else { press_in_dialog(tab, [visit.places[i]]) }
  }

  press_in_dialog(tab, [if visit.gave_up { "I give up" } else { "I'd find it here" }])
}

// Each of these takes seconds in Chromium, so there are fewer studies than a parameter would draw.
test "replays of everyone, of one person and of a visitor agree with the model" {
  set_time_limit(120s)
  var rng = random.new(each(0..40))
  (tab, first) = open_drawn(edit rng)
  var model = first
  if rng.chance(0.5) { click_a_filter(tab, edit model, edit rng) }
  if model.shown().map(visit => visit.places.size).max() is some(length) {
    tab.click("Replay")
    for clicks in 0..=length { check_dots(tab, model, model.shown(), clicks) }
    expect tab.texts(css(".progress")) == ["Click {length} of {length} · 0 still looking"]

    // It's on the table's first page.
    visit = model.shown()[rng.below(min(model.shown().size, 10))]
    tab.click("Replay {visit.name}: Task {visit.task_id}")
    check_replay(tab, model, visit, rng.below(visit.places.size + 1))
  }

  task_id = one_of(edit rng, model.task_ids())
  own = Visit { ..draw_visit(edit rng, model, "You", task_id), kind: "Not counted in the study" }
  take_test(tab, model, own)
  check_replay(tab, model, own, rng.below(own.places.size + 1))

  // The visitor's attempt has changed no figure.
  tab.click("End replay")
  check_page(tab, model)
}
