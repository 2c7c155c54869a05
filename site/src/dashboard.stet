// The part of the open study that the designer has picked out, and the steps that change it.
import ./address { Scene }
import ./rounds
import ./rules/comparison { Round, kinds_of_both }
import ./rules/menu { Label }
import ./rules/names { distinct_names }
import ./rules/selection { Selection, read_selection }
import ./rules/study { Study, Task, WhatIf }
import ./rules/traffic { Filter, Split }
import ./rules/verdict { Outcome }

live recorded: Study = rounds.study_of(address.round)
pub live label_names = distinct_names(@recorded.menu)

pub live compared_kinds: List<Text> = if rounds.both is some(both) {
  kinds_of_both(both.before, both.after)
} else {
  []
}

live selection = match address.scene {
  :dashboard(_) => read_selection(@recorded, address.query)
  :comparison(_) => read_selection(@recorded, address.query, compared_kinds: @compared_kinds)
}

pub live filter = @selection.filter
pub live label: Label? = if address.is_comparing { none } else { @selection.label }
pub live what_ifs = @selection.what_ifs

// The page shows the study as it would be with the what-ifs.
pub live study = @recorded.supposing(@what_ifs)
pub live runs = @study.runs()
pub live current_task: Task? = @filter.task_id.map(id => @study.tasks[id])

// The attempts that pass every filter.
pub live shown = @filter.apply(@runs)

// These verdicts ignore the what-ifs, so no view may have them. It can only ask for their totals.
live recorded_runs = @recorded.runs()

pub fn split_before_what_ifs(task_id: Size) -> Split {
  Split(Filter { task_id }.apply(@recorded_runs))
}

// A visit to the comparison changes nothing, so that it's all there on coming back.
pub fn show_scene(scene: Scene) {
  if scene is :comparison(_) { keep_selection_in(scene) } else { carry_selection_to(scene) }
}

// Goes to a scene with all that's picked out, under the names that it has now.
pub fn keep_selection_in(scene: Scene) { address.go_to(scene, @selection.query(@recorded)) }

// Goes to a scene with as much of it as that scene's round has.
pub fn carry_selection_to(scene: Scene) { go_to(scene, selection_in(scene.round())) }

// The report has to have the count that the comparison gave, so what would change that is cleared.
pub fn show_report(round: Round, task_id: Size, label: Label) {
  kept = selection_in(round)
  report = Selection {
    filter: Filter { task_id, kind: kept.filter.kind },
    label,
    what_ifs: kept.what_ifs.filter(it => it.task_id != task_id),
  }

  go_to(:dashboard(round), report)
}

fn selection_in(round: Round) -> Selection {
  if round == address.round { return @selection.narrowed_to(@recorded) }
  @selection.carried(@recorded, rounds.study_of(round))
}

fn go_to(scene: Scene, selection: Selection) {
  address.go_to(scene, selection.query(rounds.study_of(scene.round())))
}

fn select(selection: Selection) { address.go_to(address.scene, selection.query(@recorded)) }

fn set_filter(filter: Filter) { select(Selection { ..@selection, filter }) }

pub fn show_task(task_id: Size?) { set_filter(Filter { ..@filter, task_id }) }

pub fn show_outcome(outcome: Outcome?) { set_filter(Filter { ..@filter, outcome }) }

pub fn show_kind(kind: Text?) { set_filter(Filter { ..@filter, kind }) }

pub fn clear_filters() { set_filter(Filter {}) }

pub fn show_label(label: Label?) { select(Selection { ..@selection, label }) }

pub fn suppose(what_if: WhatIf) {
  select(Selection { ..@selection, what_ifs: @what_ifs + [what_if] })
}

pub fn withdraw_what_ifs(task_id: Size) {
  select(Selection { ..@selection, what_ifs: @what_ifs.filter(it => it.task_id != task_id) })
}
