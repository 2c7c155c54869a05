// What the designer can really see. `is_visible` is also true of what's scrolled away or covered.
import test_tabs { BoundingBox, BrowserTab, css }
import ./browsing { node, open_study }

pub table Device | width: Int | height: Int {
  desktop        | 1440       | 900
  laptop         | 1280       | 720
  short_laptop   | 1100       | 500
  tablet         | 800        | 1200
  half_screen    | 800        | 700
  phone          | 390        | 800
  sideways_phone | 800        | 390
}

pub data Viewer { tab: BrowserTab, width: Int, height: Int }

pub fn Viewer.new(study: Str, device: Device) -> Viewer {
  Viewer.sized(study, device.width, device.height)
}

pub fn Viewer.sized(study: Str, width: Int, height: Int) -> Viewer {
  Viewer { tab: open_study(study, width, height), width, height }
}

// A wide window has the panel beside the tree.
pub fn Viewer.is_wide(self) -> Bool { @width > 1010 }

// Scrolling stops on whole pixels, and boxes needn't.
fn holds(outer: BoundingBox, inner: BoundingBox) -> Bool {
  outer.x - 1.0 <= inner.x
    and outer.y - 1.0 <= inner.y
    and inner.x + inner.width <= outer.x + outer.width + 1.0
    and inner.y + inner.height <= outer.y + outer.height + 1.0
}

pub fn Viewer.box(self, selector: Str) -> BoundingBox { @tab.bounding_box(css(selector)) }

fn Viewer.window(self) -> BoundingBox {
  BoundingBox { x: 0.0, y: 0.0, width: F64(@width), height: F64(@height) }
}

pub fn Viewer.is_in_window(self, selector: Str) -> Bool { holds(@window(), @box(selector)) }

// Whether something below the tree's toolbar is inside the window, and not covered.
pub fn Viewer.sees(self, target: Str) -> Bool {
  box = @tab.bounding_box(target)
  holds(@window(), box)
    and not box.overlaps(@box(".toolbar"))
    and not box.overlaps(@box(".inspector"))
}

pub fn Viewer.sees_on_tree(self, target: Str) -> Bool {
  @sees(target) and holds(@box(".scroller"), @tab.bounding_box(target))
}

// Whether the selector's first match is in view. `within` is a box that it scrolls in, which it may
// fill if it's too tall.
pub fn Viewer.sees_in_panel(self, selector: Str, within: Str = ".panel") -> Bool {
  (whole, frame) = (@tab.bounding_boxes(css(".panel {selector}"))[0], @box(within))
  box = BoundingBox { ..whole, height: min(whole.height, max(frame.height, 40.0)) }
  holds(@window(), box) and holds(@box(".panel"), box) and holds(frame, box)
}

// The title, the close button and the first task's figure.
pub fn Viewer.sees_report(self) -> Bool {
  ["h2", "header button", ".share"].all(part => @sees_in_panel(part))
}

// Scrolls until the label's top is `y` pixels down the window, or as near as the page allows.
pub fn Viewer.scroll_to(self, label: Str, y: F64) {
  @tab.hover(node(label))
  @tab.scroll_by(node(label), 0.0, @tab.bounding_box(node(label)).y - y)
}
