// The study that's open, and the part of it that the designer is looking at.
import router
import url
import ./rounds { Source }
import ./rules/comparison { Round, kinds_of_both }
import ./rules/menu { Label }
import ./rules/names { distinct_names }
import ./rules/selection { Selection, kind_among, read_selection }
import ./rules/study { Study, Task, WhatIf }
import ./rules/study_file { read_study }
import ./rules/traffic { Filter, Split }
import ./rules/verdict { Outcome }
import ./sample

// The selection is kept after a #, which a browser never sends. Older links have it after a ?.
live query: Text = router.url.cut('#').1 else router.url.cut('?').1 else ""

pub type Screen = one(Round) | comparison

// What's picked out belongs to this round, even while the comparison is showing. A study that's
// open alone is Before.
pub live round: Round = if has_rounds_param("round", "after") { :after } else { :before }
pub live is_comparing = has_rounds_param("view", "comparison")
pub live screen: Screen = if @is_comparing { :comparison } else { :one(@round) }

fn has_rounds_param(name: Str, wanted: Text) -> Bool {
  rounds.both is not none and url.find_param(@query, name) == wanted
}

live recorded: Study = rounds.study_of(@round)
pub live label_names = distinct_names(@recorded.menu)

pub live compared_kinds: List<Text> = if rounds.both is some(both) {
  kinds_of_both(both.before, both.after)
} else {
  []
}

live selection = {
  var found = read_selection(@recorded, @query)

  // The comparison also has the other round's kinds of user.
  if @is_comparing {
    found.filter.kind = kind_among(@compared_kinds, url.find_param(@query, "users"))
  }

  found
}

pub live filter = @selection.filter
pub live label: Label? = if @is_comparing { none } else { @selection.label }
pub live what_ifs = @selection.what_ifs

// The page shows the study as it would be with the what-ifs.
pub live study = @recorded.supposing(@what_ifs)
pub live runs = @study.runs()
pub live current_task: Task? = @filter.task_id.map(id => @study.tasks[id])

// The attempts that pass every filter.
pub live shown = @filter.apply(@runs)

// These verdicts ignore the what-ifs, so no view may have them. It can only ask for their totals.
live recorded_runs = @recorded.runs()

pub fn split_before_what_ifs(task_id: Size) -> Split {
  Split(Filter { task_id }.apply(@recorded_runs))
}

// A file that can't be read fails with its problem, and changes nothing.
pub fn open_study(text: Str) {
  claim before switch_to(opened) { opened is :file(checked) and read_study(checked) returned _ }

  _ = read_study(text)
  switch_to(:file(text))
}

pub fn open_sample() { switch_to(:sample) }

// What's showing stays, and so does what's picked out in it.
pub fn forget_refused_file() { rounds.keep(rounds.sources) }

fn switch_to(source: Source) {
  go_to(:before, false, "")
  rounds.keep([source])
}

// It takes the place of any After. A file that can't be read changes nothing here either.
pub fn open_later_round(text: Str) {
  claim before add_round(opened) { opened is :file(checked) and read_study(checked) returned _ }

  _ = read_study(text)
  add_round(:file(text))
}

pub fn open_later_sample() { add_round(:file(sample.later_text)) }

fn add_round(source: Source) {
  go_to(:before, true, selection_in(:before).query(rounds.before))
  rounds.keep([rounds.sources[0], source])
}

pub fn remove_later_round() {
  show_screen(:one(:before))
  rounds.keep(rounds.sources[..1])
}

// What's picked out stays with its own study.
pub fn swap_rounds() {
  go_to(@round.other(), @is_comparing, @selection.query(@recorded))
  rounds.keep(rounds.sources.reversed())
}

pub fn show_screen(screen: Screen) {
  match screen {
    :one(round) => go_to(round, false, selection_in(round).query(rounds.study_of(round)))
    :comparison => go_to(@round, true, @selection.query(@recorded))
  }
}

// The report has to have the count that the comparison gave, so what would change that is cleared.
pub fn show_report(round: Round, task_id: Size, label: Label) {
  kept = selection_in(round)
  report = Selection {
    filter: Filter { task_id, kind: kept.filter.kind },
    label,
    what_ifs: kept.what_ifs.filter(it => it.task_id != task_id),
  }

  go_to(round, false, report.query(rounds.study_of(round)))
}

fn selection_in(round: Round) -> Selection {
  if round != @round { return @selection.carried(@recorded, rounds.study_of(round)) }
  Selection {
    ..@selection,
    filter: Filter { ..@filter, kind: kind_among(@recorded.kinds(), @filter.kind) },
  }
}

// `picked` is a selection's query.
fn go_to(round: Round, is_comparing: Bool, take picked: Text) {
  if round == :after { url.add_param(edit picked, "round", "after") }
  if is_comparing { url.add_param(edit picked, "view", "comparison") }
  address = if picked.is_empty() { "/" } else { "/#{picked}" }
  router.step(Href.on_this_site(address) else panic("a query is percent-encoded"))
}

fn select(selection: Selection) { go_to(@round, @is_comparing, selection.query(@study)) }

fn set_filter(filter: Filter) { select(Selection { ..@selection, filter }) }

pub fn show_task(task_id: Size?) { set_filter(Filter { ..@filter, task_id }) }

pub fn show_outcome(outcome: Outcome?) { set_filter(Filter { ..@filter, outcome }) }

pub fn show_kind(kind: Text?) { set_filter(Filter { ..@filter, kind }) }

pub fn clear_filters() { set_filter(Filter {}) }

pub fn show_label(label: Label?) { select(Selection { ..@selection, label }) }

pub fn suppose(what_if: WhatIf) {
  select(Selection { ..@selection, what_ifs: @what_ifs + [what_if] })
}

pub fn withdraw_what_ifs(task_id: Size) {
  select(Selection { ..@selection, what_ifs: @what_ifs.filter(it => it.task_id != task_id) })
}
