// Lost in the Menu shows where people first left the right path through a menu, and which labels
// lured them there.
import icons { Icon }
import ./dashboard
import ./views/filters { KindList, OutcomeTiles, TaskList }
import ./views/headline { Headline }
import ./views/stage { Stage }

view Page() {
  <div class="app">
    <header class="masthead">
      <h1><Icon name={icons.signpost}/>"Lost in the Menu"</h1>
      <p>{dashboard.study.name}</p>
    </header>
    <aside class="rail" aria-label="Filters">
      <TaskList/>
      <KindList/>
    </aside>
    <main>
      <Headline/>
      <OutcomeTiles/>
      <Stage/>
    </main>
  </div>
}
