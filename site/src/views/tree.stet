// The menu as a tree, with traffic along its branches. The ribbons are SVG, which stretches to fit,
// and the labels are real buttons on top of it, so their words keep their size.
import icons { Icon }
import page { Rect }
import ../dashboard
import ../in_view/boxes { box_of }
import ../in_view/follow_dot { keep_dot_in_view }
import ../in_view/show_label { follow_focus }
import ../replay
import ../rules/layout { Layout, ribbon_width, widest_label }
import ../rules/menu { Label, home }
import ../rules/names { noted }
import ../rules/study { Run, Task }
import ../rules/traffic { Split, Traffic, traffic_through }
import ./dots { Dots }
import ./scroller { Scroller, scroll_sideways_to }

live layout = Layout(dashboard.study.menu, dashboard.runs.size)

// `subject` is the task whose destinations are marked.
pub view Tree(runs: [Run], subject: Task?) {
  live menu = dashboard.study.menu
  live traffic = traffic_through(@menu, runs)
  live busiest = @traffic.map(it => it.opened()).max() else 0
  live most_wrong_turns = @traffic.map(it => it.wrong_turns).max() else 0

  // The tree keeps up with the person who's followed, unless that would lose a selected label. It
  // only moves when they do, so it's free to be scrolled while they're paused or done.
  task keep_up {
    restart on replay.followed, replay.clicks, replay.phase

    if replay.followed is none or dashboard.label is not none { return }
    await next_draw()
    keep_dot_in_view(@layout.widest_column())
  }

  <Scroller width={@layout.width}>
    <div
      class="tree"
      class.replaying={replay.is_open}
      class.one-dot={replay.has_one_dot}
      role="group"
      aria-label="Menu tree"
      style.min-width="{@layout.width}px"
      style.height="{@layout.height}px"
    >
      <svg
        viewBox="0 0 {@layout.width} {@layout.height}"
        preserveAspectRatio="none"
        aria-hidden="true"
      >
        for label in @menu.labels() {
          parent = @menu.parent(label) else continue
          <path class="twig" d={@layout.branch(parent, label).svg_path()}/>
        }
        for label in @menu.labels() {
          parent = @menu.parent(label) else continue
          <Ribbon parent={parent} label={label} traffic={@traffic[label]} busiest={@busiest}/>
        }
      </svg>
      if replay.is_open { <Dots layout={@layout}/> }
      for label in @menu.labels() {
        <Node
          label={label}
          traffic={@traffic[label]}
          total={runs.size}
          is_answer={subject is some(it) and it.answers.has(label)}
          is_supposed={subject is some(it) and it.supposed.has(label)}
          is_strong_lure={4 * @traffic[label].wrong_turns > @most_wrong_turns}
        />
      }
    </div>
  </Scroller>
}

fn label_id(label: Label) -> HtmlName { "label-{label}" }

pub fn label_box(label: Label) -> Rect { box_of("#{label_id(label)}") }

pub fn has_keyboard_focus(label: Label) -> Bool { page.exists("#{label_id(label)} :focus-visible") }

// Scrolls sideways until a part of the tree has that much showing to its left.
pub fn slide_tree(part: Rect, room_on_left: F64) {
  scroll_sideways_to(part.x - box_of(".tree").x - room_on_left)
}

// The whole ribbon is drawn in the color for going astray, and the share that was on the right path
// is laid over its upper edge.
view Ribbon(parent: Label, label: Label, traffic: Traffic, busiest: Size) {
  live branch = @layout.branch(parent, label)
  live width = ribbon_width(traffic.opened(), busiest)
  live onward = @width * F64(traffic.onward) / F64(max(traffic.opened(), 1))

  <g data-label={dashboard.study.menu.full_name(label)}>
    <path
      class="astray"
      d={@branch.svg_path()}
      stroke-width={if traffic.astray > 0 { @width } else { 0.0 }}
    />
    <path
      class="onward"
      d={@branch.raised((@width - @onward) / 2.0).svg_path()}
      stroke-width={@onward}
    />
  </g>
}

// Nearly every label catches somebody, so only those that come near the worst one stand out.
view Node(
  label: Label,
  traffic: Traffic,
  total: Size,
  is_answer: Bool,
  is_supposed: Bool,
  is_strong_lure: Bool,
) {
  live menu = dashboard.study.menu
  live slot = @layout.slots[label]
  live is_selected = dashboard.label == label
  live visitors = if label == home { total } else { traffic.opened() }

  <div
    class="node"
    id={label_id(label)}
    data-label={@menu.full_name(label)}
    class.answer={is_answer}
    class.supposed={is_supposed}
    class.lure={is_strong_lure}
    class.fork={@menu.children(label).size > 1}
    class.unvisited={@visitors == 0}
    style.left="{@layout.percent_across(@slot.left)}%"
    style.min-width="{@layout.percent_across(@slot.right - @slot.left)}%"
    style.max-width="{widest_label}px"
    style.top="{@slot.y}px"
  >
    if label == home {
      <div class="pill"><span class="name">{@menu.name(home)}</span><Visitors count={total}/></div>
    } else {
      <button
        class="plain pill"
        aria-label={noted(@menu.full_name(label), is_supposed)}
        aria-pressed={@is_selected}
        data-tip={summary(noted(@menu.name(label), is_supposed), traffic)}
        on.click={dashboard.show_label(if @is_selected { none } else { label })}
        on.focus={follow_focus(label)}
      >
        if is_answer { <Icon name={icons.flag}/> }
        if is_supposed { <Icon name={icons.flask_conical}/> }
        <span class="name">{@menu.name(label)}</span>
        <Visitors count={@visitors}/>
      </button>
    }
    if traffic.wrong_turns > 0 {
      <span class="wrong-turns" aria-hidden="true">{traffic.wrong_turns}</span>
    }
    <Endings split={traffic.endings}/>
  </div>
}

view Visitors(count: Size) {
  if count > 0 { <span class="visitors">{count}</span> }
}

// Puts a label's figures into words, for its tooltip and for screen readers.
fn summary(name: Str, traffic: Traffic) -> Text {
  figures: List<(Size, Str)> = [
    (traffic.onward, "on a right path"),
    (traffic.astray, "astray"),
    (traffic.wrong_turns, "first went wrong here"),
    (traffic.endings.found(), "found it"),
    (traffic.endings.wrong, "chose it wrongly"),
    (traffic.endings.abandoned, "gave up here"),
  ]

  parts = figures.filter(figure => figure.0 > 0).map(((count, words)) => "{count} {words}")
  "{name}: {if parts.is_empty() { "nobody opened it" } else { parts.join(", ") }}"
}

view Endings(split: Split) {
  <span class="endings" aria-hidden="true">
    if split.found() > 0 {
      <span data-outcome="direct"><Icon name={icons.check}/>{split.found()}</span>
    }
    if split.wrong > 0 {
      <span data-outcome="wrong"><Icon name={icons.x}/>{split.wrong}</span>
    }
    if split.abandoned > 0 {
      <span data-outcome="abandoned"><Icon name={icons.log_out}/>{split.abandoned}</span>
    }
  </span>
}

pub view Legend() {
  <ul class="legend" aria-label="Key to the tree">
    <li><span class="swatch onward"></span>"Right path"</li>
    <li><span class="swatch astray"></span>"Astray"</li>
    <li><span class="wrong-turns" aria-hidden="true">"#"</span>"First wrong turn"</li>
    <li data-outcome="direct"><Icon name={icons.check}/>"Found"</li>
    <li data-outcome="wrong"><Icon name={icons.x}/>"Chose wrongly"</li>
    <li data-outcome="abandoned"><Icon name={icons.log_out}/>"Gave up"</li>
  </ul>
}
