// While there are two rounds, this says which is showing, and moves between them.
import icons { Icon }
import widgets/tabs
import ../dashboard
import ../rules/comparison { Round }

pub view RoundBar(on.replace, on.remove) {
  <div class="round-bar">
    <tabs.Tabs
      id="rounds"
      aria-label="Rounds"
      items={Round.all}
      selected={dashboard.round}
      on.select={dashboard.show_round(value)}
    >
      view label(round) { {round.label} }
    </tabs.Tabs>
    <div class="changes">
      <button class="ghost small" on.click={dashboard.swap_rounds()}>
        <Icon name={icons.arrow_left_right}/>"Swap the rounds"
      </button>
      <button class="ghost small" on.click={on.replace()}>"Replace After"</button>
      <button class="ghost small" on.click={on.remove()}>"Remove After"</button>
    </div>
  </div>
}
