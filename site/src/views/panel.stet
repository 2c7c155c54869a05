// The frame that each of the inspector's panels has.
import icons { Icon }
import page { Rect }
import ../in_view/boxes { bottom, box_of, pixels, window_height }

pub view Panel(
  title: Str,
  detail: Str,
  can_close: Bool = true,
  on.close,
  beside_title: view() = view() {},
  children: view(),
  ...div,
) {
  <div class="panel" id="panel" ...>
    <header>
      <h2>{title}</h2>
      beside_title()
      if can_close {
        <button class="ghost icon small" aria-label="Close {title}" on.click={on.close()}>
          <Icon name={icons.x}/>
        </button>
      }
      <p>{detail}</p>
    </header>
    children()
  </div>
}

pub fn scroll_panel_to_top() { Window.scroll("panel", 0, 0) }

// Scrolls a part of the panel up to its top, if that part is too far down to be seen.
pub fn scroll_panel_to(part: Rect) {
  if bottom(part) > min(bottom(box_of("#panel")), window_height()) {
    Window.scroll("panel", 0, pixels(part.y - box_of("#panel > header").y))
  }
}
