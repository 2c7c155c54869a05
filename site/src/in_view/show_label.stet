// Scrolls to a label, on a tree that may be far larger than the window.
import page { Rect }
import ../dashboard
import ../rules/comparison { Round }
import ../rules/menu { Label }
import ../views/inspector { focus_inspector, inspector_box }
import ../views/label_panel { open_summary_box }
import ../views/panel { scroll_panel_to, scroll_panel_to_top }
import ../views/scroller { scroller_box }
import ../views/stage { stage_box, toolbar_box }
import ../views/tree { has_keyboard_focus, label_box, slide_tree }
import ./boxes { bottom, right, scroll_page_by, window_height }
import ./lift_report

const tooltip_height = 40.0

// Selects a label from a list, and scrolls to it in whichever direction it's out of view.
pub fn pick_label(label: Label) {
  // This comes first, so that Back returns to where the page was.
  dashboard.show_label(label)
  scroll_panel_to_top()  // A report can list its own label.
  bring_into_view(label, label_box(label))
}

// Leaves the comparison for a label's report, which takes the focus from the count that's gone.
pub action open_report(round: Round, task_id: Size, label: Label) {
  restart if running

  dashboard.show_report(round, task_id, label)
  focus_inspector()
  await next_draw()
  bring_into_view(label, label_box(label))

  // The label may attract other tasks more, and those come first.
  await next_draw()
  if open_summary_box() is some(summary) { scroll_panel_to(summary) }
}

// Scrolls to a label that has just got the focus, unless that was by a click.
pub fn follow_focus(label: Label) {
  if not has_keyboard_focus(label) { return }

  // Its tooltip is wider than it, and mustn't cover the report's title.
  box = label_box(label)
  bring_into_view(label, Rect { ..stage_box(), y: box.y, height: box.height + tooltip_height })
}

// `box` is the part of the window, from the label's top, that has to be uncovered.
fn bring_into_view(label: Label, box: Rect) {
  (across, scroller) = (label_box(label), scroller_box())
  if across.x < scroller.x or right(across) > right(scroller) {
    slide_tree(across, room_on_left: (scroller.width - across.width) / 2.0)
  }

  // A third of the way down is clear of the toolbar, and of a report at the foot of the window.
  is_covered = box.y < bottom(toolbar_box()) or box.overlaps(inspector_box())
  if is_covered or bottom(box) > window_height() { scroll_page_by(box.y - window_height() / 3.0) }
  if dashboard.label is not none { lift_report.keep_report_off(label) }
}
