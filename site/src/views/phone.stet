// The bare outline as a volunteer saw it, one level at a time.
import icons { Icon }
import ../dashboard
import ../rules/menu { Label }

// What someone can press on the screen.
pub type Press = open(Label) | back | choose | give_up

// These select parts of a phone, for the views that scroll one.
pub const hinted_button = ".hint"
pub const screen_buttons = ".screen button"

// `hint` is the press to highlight.
pub view Phone(place: Label, hint: Press? = none, on.press: Press, ...div) {
  live menu = dashboard.study.menu

  <div class="phone" ...>
    <div class="bar">
      if @menu.parent(place) is not none {
        <button
          class="plain"
          aria-label="Back"
          class.hint={hint == :back}
          on.click={on.press(:back)}
        >
          <Icon name={icons.arrow_left}/>
        </button>
      }
      <b>{@menu.name(place)}</b>
    </div>
    <div class="screen">
      for child in @menu.children(place) {
        <button
          class="plain option"
          class.hint={hint == :open(child)}
          on.click={on.press(:open(child))}
        >
          {@menu.name(child)}
          <Icon name={icons.chevron_right}/>
        </button>
      }
      if @menu.is_item(place) {
        <button class="choose" class.hint={hint == :choose} on.click={on.press(:choose)}>
          "I'd find it here"
        </button>
      }
    </div>
    <button class="plain give-up" class.hint={hint == :give_up} on.click={on.press(:give_up)}>
      "I give up"
    </button>
  </div>
}
