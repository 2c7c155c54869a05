// The box that the tree scrolls sideways in, with a button on each side where some of it is hidden.
import browser
import icons { Icon }
import page { Rect }
import ../dashboard
import ../in_view/boxes { box_of, pixels }
import ../replay

// The browser rounds its sizes, so on a zoomed page this many pixels may seem hidden at an end.
const slack = 2.0

// `width` is the least that the tree needs.
pub view Scroller(width: F64, children: view()) {
  // These are in pixels.
  var hidden_left = 0.0
  var hidden_right = 0.0
  var showing = 0.0

  fn measure() {
    box = document.get_element_by_id("tree-scroller") else panic("the scroller is drawn")
    (@hidden_left, @showing) = (box.scroll_left, F64(box.client_width))
    @hidden_right = F64(box.scroll_width) - @hidden_left - @showing
  }

  // A label's endings can run past the tree's own width, so that isn't all that has to be watched.
  task measure_when_redrawn {
    restart on width, replay.cast, dashboard.filter, dashboard.label

    await next_draw()
    measure()
  }

  // Part of what was showing stays, so that the eye can follow.
  fn scroll(direction: F64) {
    left = @hidden_left + direction * 0.6 * @showing
    Window.scroll("tree-scroller", left.to_int_clamped(0, Int.max_value()), 0)
  }

  // When a button goes, the focus comes here.
  <div class="frame" tabindex="-1" style.--tree-width="{width}px">
    if @hidden_left > slack {
      <div class="edge left">
        <button class="primary" aria-label="Scroll the tree left" on.click={scroll(-1.0)}>
          <Icon name={icons.chevron_left}/>
        </button>
      </div>
    }
    if @hidden_right > slack {
      <div class="edge right">
        <button class="primary" aria-label="Scroll the tree right" on.click={scroll(1.0)}>
          <Icon name={icons.chevron_right}/>
        </button>
      </div>
    }
    <div
      class="scroller"
      id="tree-scroller"
      tabindex="-1"
      on.mount={ResizeObserver(_ => measure()).observe(element)}
      on.scroll={measure()}
    >
      children()
    </div>
  </div>
}

pub fn scroller_box() -> Rect { box_of("#tree-scroller") }

pub fn scroll_sideways_to(left: F64) { Window.scroll("tree-scroller", pixels(left), 0) }
