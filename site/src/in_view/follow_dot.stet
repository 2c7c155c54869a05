// Follows one person's dot through their replay.
import ../views/dots { only_dot_box }
import ../views/inspector { inspector_box, is_inspector_beside_tree }
import ../views/scroller { scroller_box }
import ../views/stage { stage_box, toolbar_box }
import ../views/tree { slide_tree }
import ./boxes { bottom, scroll_page_by, window_height }

const dot_margin = 24.0

// Scrolls the page just enough to keep the dot well clear of the toolbar, and of whatever is at the
// foot of the window. It also scrolls past all that's above the tree, so that the whole panel
// shows. The tree slides sideways with the dot, and leaves room on its left for the label that it
// has reached.
pub fn keep_dot_in_view(label_width: F64) {
  (dot, stage) = (only_dot_box(), stage_box())
  top = toolbar_box().height
  foot = if is_inspector_beside_tree() { window_height() } else { inspector_box().y }
  margin = (foot - top) / 4.0
  distance = max(bottom(dot) + margin - foot, min(dot.y - margin - top, 0.0))
  lead = min(label_width + dot_margin, scroller_box().width - 2.0 * dot_margin)
  slide_tree(dot, room_on_left: lead)
  scroll_page_by(max(distance, stage.y))
}
