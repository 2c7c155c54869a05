// The study that's open, and the part of it that the designer is looking at.
import router
import storage
import ./rules/menu { Label }
import ./rules/names { distinct_names }
import ./rules/selection { Selection, read_selection }
import ./rules/study { Study, Task, WhatIf }
import ./rules/study_file { Problem, read_study }
import ./rules/traffic { Filter, Split }
import ./rules/verdict { Outcome }
import ./sample { sample_study }

// A tab may hold a file that an earlier version of the page accepted, and this one refuses.
type OwnFile = absent | opened(Study) | refused(Problem)

// The text of the designer's own file, if she has opened one. It lasts as long as the tab.
live saved_file = storage.slot("study", "", area: :tab)
live own_file = read_own_file(@saved_file.value)
pub live is_sample = @own_file is not :opened(_)
pub live refusal: Problem? = if @own_file is :refused(problem) { problem } else { none }

live recorded = if @own_file is :opened(own) { own } else { sample_study() }
pub live label_names = distinct_names(@recorded.menu)

// The selection is kept after a #, which a browser never sends. Older links have it after a ?.
live selection = read_selection(@recorded, router.url.cut('#').1 else router.url.cut('?').1 else "")
pub live filter = @selection.filter
pub live label = @selection.label
pub live what_ifs = @selection.what_ifs

// The page shows the study as it would be with the what-ifs.
pub live study = @recorded.supposing(@what_ifs)
pub live runs = @study.runs()
pub live current_task: Task? = @filter.task_id.map(id => @study.tasks[id])

// The attempts that pass every filter.
pub live shown = @filter.apply(@runs)

// These verdicts ignore the what-ifs, so no view may have them. It can only ask for their totals.
live recorded_runs = @recorded.runs()

pub fn split_before_what_ifs(task_id: Size) -> Split {
  Split(Filter { task_id }.apply(@recorded_runs))
}

fn read_own_file(text: Str) -> OwnFile {
  if text.is_empty() { return :absent }
  :opened(read_study(text) catch problem { return :refused(problem) })
}

// A file that can't be read fails with its problem, and changes nothing.
pub fn open_study(text: Str) {
  claim before switch_to(opened) { read_study(opened) returned _ }

  _ = read_study(text)
  switch_to(text)
}

pub fn open_sample() { switch_to("") }

// The sample is showing already, so what's picked out in it stays.
pub fn forget_refused_file() { @saved_file.set("") }

fn switch_to(text: Str) {
  select(Selection {})
  @saved_file.set(text)
}

fn select(selection: Selection) {
  query = selection.query(@study)
  address = if query.is_empty() { "/" } else { "/#{query}" }
  router.step(Href.on_this_site(address) else panic("a query is percent-encoded"))
}

fn set_filter(filter: Filter) { select(Selection { ..@selection, filter }) }

pub fn show_task(task_id: Size?) { set_filter(Filter { ..@filter, task_id }) }

pub fn show_outcome(outcome: Outcome?) { set_filter(Filter { ..@filter, outcome }) }

pub fn show_kind(kind: Text?) { set_filter(Filter { ..@filter, kind }) }

pub fn clear_filters() { set_filter(Filter {}) }

pub fn show_label(label: Label?) { select(Selection { ..@selection, label }) }

pub fn suppose(what_if: WhatIf) {
  select(Selection { ..@selection, what_ifs: @what_ifs + [what_if] })
}

pub fn withdraw_what_ifs(task_id: Size) {
  select(Selection { ..@selection, what_ifs: @what_ifs.filter(it => it.task_id != task_id) })
}
