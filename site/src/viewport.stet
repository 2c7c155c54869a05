// Keeps what the designer is looking at in view, on a tree that may be far larger than the window.
import page { Rect }
import ./dashboard
import ./rules/menu { Label }

// Whether the report floats at the top of the window, in place of where it usually is.
pub var is_report_lifted = false

pub fn label_id(label: Label) -> HtmlName { "label-{label}" }

fn box_of(selector: Str) -> Rect { page.rect(selector) else panic("{selector} is drawn") }

fn bottom(box: Rect) -> F64 { box.y + box.height }

// A label has to stay where it was clicked. So if its report would cover it, or start too low to be
// read, it's the report that moves. It goes back once scrolling has made room.
task lift_report {
  restart on dashboard.label

  loop {
    @is_report_lifted = false
    label = dashboard.label else return
    await next_draw()
    first_figure = page.rect(".report .share") else box_of("#attracts")
    @is_report_lifted = box_of(".inspector").overlaps(box_of("#{label_id(label)}"))
      or bottom(first_figure) > F64(Window.size().1)
    if not @is_report_lifted { return }
    await Window.wait_for(["scroll", "resize"])
  }
}
