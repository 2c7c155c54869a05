// While there are two rounds, this says which is showing, and moves between them.
import icons { Icon }
import widgets/tabs
import ../dashboard { Screen }

// An arrow key visits each in turn. In this order, no round is passed on the way to another screen,
// which would drop the what-ifs.
const screens: List<Screen> = [:one(:before), :comparison, :one(:after)]

pub view RoundBar(on.replace, on.remove) {
  <div class="round-bar">
    <tabs.Tabs
      id="rounds"
      aria-label="Rounds"
      items={screens}
      selected={dashboard.screen}
      on.select={dashboard.show_screen(value)}
    >
      view label(screen) {
        if screen is :one(round) { {round.label} } else { "Comparison" }
      }
    </tabs.Tabs>
    <div class="changes">
      <button class="ghost small" on.click={dashboard.swap_rounds()}>
        <Icon name={icons.arrow_left_right}/>"Swap the rounds"
      </button>
      <button class="ghost small" on.click={on.replace()}>"Replace After"</button>
      <button class="ghost small" on.click={on.remove()}>"Remove After"</button>
    </div>
  </div>
}
