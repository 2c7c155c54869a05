// Keeps what the designer is looking at in view, on a tree that may be far larger than the window.
import page { Rect }
import ./address
import ./dashboard
import ./in_view/boxes { bottom, box_of, pixels, right, scroll_page_by, window_height }
import ./rules/comparison { Round }
import ./rules/menu { Label }

const tooltip_height = 40.0
const dot_margin = 24.0

// Whether the report floats at the top of the window, in place of where it usually is.
pub var is_report_lifted = false

pub fn label_id(label: Label) -> HtmlName { "label-{label}" }

fn label_box(label: Label) -> Rect { box_of("#{label_id(label)}") }

// Selects a label from a list, and scrolls to it in whichever direction it's out of view.
pub fn pick_label(label: Label) {
  // This comes first, so that Back returns to where the page was.
  dashboard.show_label(label)
  Window.scroll("panel", 0, 0)  // A report can list its own label.
  bring_into_view(label, label_box(label))
}

// Leaves the comparison for a label's report, which takes the focus from the count that's gone.
pub action open_report(round: Round, task_id: Size, label: Label) {
  restart if running

  dashboard.show_report(round, task_id, label)
  Window.focus("inspector")
  await next_draw()
  bring_into_view(label, label_box(label))

  // The label may attract other tasks more, and those come first.
  await next_draw()
  opened = page.rect(".report[open] summary") else return
  if bottom(opened) > min(bottom(box_of("#panel")), window_height()) {
    Window.scroll("panel", 0, pixels(opened.y - box_of("#panel > header").y))
  }
}

// Scrolls to a label that has just got the focus, unless that was by a click.
pub fn follow_focus(label: Label) {
  if not page.exists("#{label_id(label)} :focus-visible") { return }

  // Its tooltip is wider than it, and mustn't cover the report's title.
  box = label_box(label)
  bring_into_view(label, Rect { ..box_of("#stage"), y: box.y, height: box.height + tooltip_height })
}

// `box` is the part of the window, from the label's top, that has to be uncovered.
fn bring_into_view(label: Label, box: Rect) {
  (across, scroller) = (label_box(label), box_of("#tree-scroller"))
  if across.x < scroller.x or right(across) > right(scroller) {
    spare = scroller.width - across.width
    Window.scroll("tree-scroller", pixels(across.x - box_of(".tree").x - spare / 2.0), 0)
  }

  // A third of the way down is clear of the toolbar, and of a report at the foot of the window.
  is_covered = box.y < bottom(box_of(".toolbar")) or box.overlaps(box_of(".inspector"))
  if is_covered or bottom(box) > window_height() { scroll_page_by(box.y - window_height() / 3.0) }
  if dashboard.label is not none { keep_report_off(label) }
}

// A label has to stay where it was clicked, so it's the report that moves.
task place_report {
  restart on dashboard.label, address.round

  keep_report_off(dashboard.label)
}

// Lifts the report if it would cover the label, or start too low to be read. It goes back once
// scrolling has made room.
action keep_report_off(shown: Label?) {
  restart if running

  loop {
    @is_report_lifted = false
    label = shown else return
    await next_draw()
    first_figure = page.rect(".report .share") else box_of("#attracts")
    @is_report_lifted = if is_panel_beside_tree() {
      bottom(first_figure) > window_height()
    } else {
      box_of(".inspector").overlaps(label_box(label))
    }

    if not @is_report_lifted { return }
    await Window.wait_for(["scroll", "resize"])
  }
}

fn is_panel_beside_tree() -> Bool { box_of(".inspector").x >= right(box_of("#stage")) }

// Scrolls the page just enough to keep a replay's only dot well clear of the toolbar, and of
// whatever is at the foot of the window. It also scrolls past all that's above the tree, so that
// the whole panel shows. The tree slides sideways with the dot, and leaves room on its left for the
// label that it has reached.
pub fn keep_dot_in_view(label_width: F64) {
  (dot, stage) = (box_of(".dots circle"), box_of("#stage"))
  top = box_of(".toolbar").height
  foot = if is_panel_beside_tree() { window_height() } else { box_of(".inspector").y }
  margin = (foot - top) / 4.0
  distance = max(bottom(dot) + margin - foot, min(dot.y - margin - top, 0.0))
  lead = min(label_width + dot_margin, box_of("#tree-scroller").width - 2.0 * dot_margin)
  Window.scroll("tree-scroller", pixels(dot.x - box_of(".tree").x - lead), 0)
  scroll_page_by(max(distance, stage.y))
}
