// Lost in the Menu shows where people first left the right path through a menu, and which labels
// lured them there.
import icons { Icon }
import router
import widgets/tabs
import widgets/tooltips { Tooltips }
import ./address
import ./dashboard
import ./file_actions
import ./replay
import ./rounds
import ./views/attempts { Attempts }
import ./views/comparison_page { ComparisonPage }
import ./views/filters { KindList, OutcomeTiles, TaskList }
import ./views/headline { Headline }
import ./views/inspector { Inspector }
import ./views/open_dialog { OpenDialog }
import ./views/refusal { Refusal }
import ./views/round_bar { RoundBar }
import ./views/stage { Stage }
import ./views/try_dialog { TryDialog }
import ./views/what_ifs { WhatIfs }

// A study never leaves the browser, since no handler, task or view sends or loads anything.
claim never uses network

// A reload sends most of the address to the site's host, so just one function may choose it.
claim never uses router.step except [address.go_to]
claim never uses router.push
claim never uses router.replace
claim never uses router.return_to

type Dialog = take_test | open_study | open_later_round

view Page() {
  var dialog: Dialog? = none

  fn show(next: Dialog) {
    replay.stop()
    @dialog = next
  }

  // Back can change the scene under a test that's being taken.
  task end_test_on_another_scene {
    restart on address.scene

    if @dialog == :take_test { @dialog = none }
  }

  <div class="app" on.keydown.escape={if not event.in_text_field { close_topmost() }}>
    <header class="masthead">
      <h1><Icon name={icons.signpost}/>"Lost in the Menu"</h1>
      <p>
        if address.is_comparing {
          <b>"Comparison"</b>
        } else {
          if rounds.both is not none { <b>"{address.round.label}: "</b> }
          {dashboard.study.name}
        }
      </p>
      if not address.is_comparing {
        <button aria-label="Take the test" on.click={show(:take_test)}>
          <Icon name={icons.pointer}/><span class="wide-only">"Take the test"</span>
        </button>
      }
      if rounds.both is none {
        <button
          class="ghost"
          id="compare"
          aria-label="Compare with a later round"
          on.click={show(:open_later_round)}
        >
          <Icon name={icons.git_compare_arrows}/><span>"Compare with a later round"</span>
        </button>
      }
      <button class="ghost" aria-label="Open a study" on.click={show(:open_study)}>
        <Icon name={icons.folder_open}/><span class="wide-only">"Open a study"</span>
      </button>
    </header>
    if rounds.both is some(studies) {
      <RoundBar on.replace={show(:open_later_round)} on.remove={remove_later_round()}/>
      <tabs.Panel id="rounds" class="round">
        if address.is_comparing {
          <ComparisonPage studies={studies}/>
        } else {
          <Dashboard key={address.round}/>
        }
      </tabs.Panel>
    } else {
      <Dashboard/>
    }
    if @dialog == :take_test { <TryDialog on.close={@dialog = none}/> }
    if @dialog is some(:open_study | :open_later_round) {
      <OpenDialog is_later_round={@dialog == :open_later_round} on.close={@dialog = none}/>
    }
    <Tooltips/>
  </div>
}

view Dashboard() {
  <aside class="rail" aria-label="Filters">
    <TaskList/>
    <KindList/>
  </aside>
  <main>
    if rounds.refusal is some(problem) { <Refusal problem={problem}/> }
    <Headline/>
    <WhatIfs/>
    <OutcomeTiles/>
    <div class="workbench">
      <Stage/>
      <Inspector/>
      <Attempts/>
    </div>
  </main>
}

// The button that was pressed goes, so the focus moves to the one that comes back.
fn remove_later_round() {
  file_actions.remove_later_round()
  Window.focus("compare")
}

fn close_topmost() {
  if dashboard.label is not none { dashboard.show_label(none) } else { replay.stop() }
}
