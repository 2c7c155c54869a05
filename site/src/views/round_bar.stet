// While there are two rounds, this says which is showing, and moves between them.
import icons { Icon }
import widgets/tabs
import ../address { Scene }
import ../dashboard
import ../file_actions

// An arrow key visits each in turn. In this order, no round is passed on the way to another scene,
// which would drop the what-ifs.
live scenes: List<Scene> = [:dashboard(:before), :comparison(address.round), :dashboard(:after)]

pub view RoundBar(on.replace, on.remove) {
  <div class="round-bar">
    <tabs.Tabs
      id="rounds"
      aria-label="Rounds"
      items={@scenes}
      selected={address.scene}
      on.select={dashboard.show_scene(value)}
    >
      view label(scene) {
        if scene is :dashboard(round) { {round.label} } else { "Comparison" }
      }
    </tabs.Tabs>
    <div class="changes">
      <button class="ghost small" on.click={file_actions.swap_rounds()}>
        <Icon name={icons.arrow_left_right}/>"Swap the rounds"
      </button>
      <button class="ghost small" on.click={on.replace()}>"Replace After"</button>
      <button class="ghost small" on.click={on.remove()}>"Remove After"</button>
    </div>
  </div>
}
