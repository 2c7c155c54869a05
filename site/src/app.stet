// Lost in the Menu shows where people first left the right path through a menu, and which labels
// lured them there.
import icons { Icon }
import router
import widgets/tooltips { Tooltips }
import ./dashboard
import ./replay
import ./views/attempts { Attempts }
import ./views/filters { KindList, OutcomeTiles, TaskList }
import ./views/headline { Headline }
import ./views/inspector { Inspector }
import ./views/open_dialog { OpenDialog }
import ./views/refusal { Refusal }
import ./views/stage { Stage }
import ./views/try_dialog { TryDialog }
import ./views/what_ifs { WhatIfs }

// A study never leaves the browser, since no handler, task or view sends or loads anything.
claim never uses network

// A reload sends most of the address to the site's host, so just one function may choose it.
claim never uses router.step except [dashboard.select]
claim never uses router.push
claim never uses router.replace
claim never uses router.return_to

type Dialog = take_test | open_study

view Page() {
  var dialog: Dialog? = none

  fn show(next: Dialog) {
    replay.stop()
    @dialog = next
  }

  <div class="app" on.keydown.escape={if not event.in_text_field { close_topmost() }}>
    <header class="masthead">
      <h1><Icon name={icons.signpost}/>"Lost in the Menu"</h1>
      <p>{dashboard.study.name}</p>
      <button aria-label="Take the test" on.click={show(:take_test)}>
        <Icon name={icons.pointer}/><span class="wide-only">"Take the test"</span>
      </button>
      <button class="ghost" aria-label="Open a study" on.click={show(:open_study)}>
        <Icon name={icons.folder_open}/><span class="wide-only">"Open a study"</span>
      </button>
    </header>
    <aside class="rail" aria-label="Filters">
      <TaskList/>
      <KindList/>
    </aside>
    <main>
      if dashboard.refusal is some(problem) { <Refusal problem={problem}/> }
      <Headline/>
      <WhatIfs/>
      <OutcomeTiles/>
      <div class="workbench">
        <Stage/>
        <Inspector/>
        <Attempts/>
      </div>
    </main>
    if @dialog == :take_test { <TryDialog on.close={@dialog = none}/> }
    if @dialog == :open_study { <OpenDialog on.close={@dialog = none}/> }
    <Tooltips/>
  </div>
}

fn close_topmost() {
  if dashboard.label is not none { dashboard.show_label(none) } else { replay.stop() }
}
