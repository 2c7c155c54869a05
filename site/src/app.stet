// Lost in the Menu shows where people first left the right path through a menu, and which labels
// lured them there.
import icons { Icon }
import widgets/tooltips { Tooltips }
import ./dashboard
import ./replay
import ./views/attempts { Attempts }
import ./views/filters { KindList, OutcomeTiles, TaskList }
import ./views/headline { Headline }
import ./views/inspector { Inspector }
import ./views/open_dialog { OpenDialog }
import ./views/stage { Stage }

view Page() {
  var is_opening = false

  <div class="app" on.keydown.escape={if not event.in_text_field { close_topmost() }}>
    <header class="masthead">
      <h1><Icon name={icons.signpost}/>"Lost in the Menu"</h1>
      <p>{dashboard.study.name}</p>
      <button
        class="ghost"
        aria-label="Open a study"
        on.click={
          replay.stop()
          @is_opening = true
        }
      >
        <Icon name={icons.folder_open}/><span class="wide-only">"Open a study"</span>
      </button>
    </header>
    <aside class="rail" aria-label="Filters">
      <TaskList/>
      <KindList/>
    </aside>
    <main>
      <Headline/>
      <OutcomeTiles/>
      <div class="workbench">
        <Stage/>
        <Inspector/>
      </div>
      <Attempts/>
    </main>
    if @is_opening { <OpenDialog on.close={@is_opening = false}/> }
    <Tooltips/>
  </div>
}

fn close_topmost() {
  if dashboard.label is not none { dashboard.show_label(none) } else { replay.stop() }
}
