// The attempts that are being replayed, as dots on the tree.
import page { Rect }
import ../dashboard
import ../in_view/boxes { box_of }
import ../replay
import ../rules/crowd { Status, dot_between, seating }
import ../rules/layout { Layout }

pub view Dots(layout: Layout) {
  // The seats change once a click, and only the way between them is worked out for each frame.
  live before = seating(dashboard.study, replay.drawn, replay.clicks)
  live after = seating(dashboard.study, replay.drawn, replay.clicks + 1)

  <svg class="dots" class.one-dot={replay.has_one_dot} aria-hidden="true">
    for number, seat in @before key number {
      dot = dot_between(layout, seat, @after[number], number, replay.phase)
      <circle
        data-status={status_name(dot.status)}
        cx="{layout.percent_across(dot.point.x)}%"
        cy={dot.point.y + dot.offset.y}
        r={dot.radius}
        transform="translate({dot.offset.x})"
      />
    }
  </svg>
}

pub fn only_dot_box() -> Rect { box_of(".dots circle") }

fn status_name(status: Status) -> Literal {
  match status {
    :on_path => "on-path"
    :astray => "astray"
    :done(:direct) => "direct"
    :done(:roundabout) => "roundabout"
    :done(:wrong) => "wrong"
    :done(:abandoned) => "abandoned"
  }
}
