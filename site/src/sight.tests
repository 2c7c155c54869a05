// What the designer can really see. `is_visible` is also true of what's scrolled away or covered.
import test_tabs { BoundingBox, BrowserTab, css }
import ./browsing { node, open_study }

pub table Device | width: Int | height: Int {
  desktop        | 1440 | 900
  short_laptop   | 1100 | 500
  tablet         | 800  | 1200
  phone          | 390  | 800
  sideways_phone | 800  | 390
}

pub data Viewer { tab: BrowserTab, device: Device }

pub fn Viewer.new(study: Str, device: Device) -> Viewer {
  Viewer { tab: open_study(study, device.width, device.height), device }
}

// Scrolling stops on whole pixels, and boxes needn't.
fn holds(outer: BoundingBox, inner: BoundingBox) -> Bool {
  outer.x - 1.0 <= inner.x
    and outer.y - 1.0 <= inner.y
    and inner.x + inner.width <= outer.x + outer.width + 1.0
    and inner.y + inner.height <= outer.y + outer.height + 1.0
}

pub fn Viewer.box(self, selector: Str) -> BoundingBox { @tab.bounding_box(css(selector)) }

fn Viewer.window(self) -> BoundingBox {
  BoundingBox { x: 0.0, y: 0.0, width: F64(@device.width), height: F64(@device.height) }
}

pub fn Viewer.sees_on_tree(self, target: Str) -> Bool {
  box = @tab.bounding_box(target)
  holds(@window(), box)
    and holds(@box(".scroller"), box)
    and not box.overlaps(@box(".toolbar"))
    and not box.overlaps(@box(".inspector"))
}

// Whether the selector's first match is in view.
pub fn Viewer.sees_in_panel(self, selector: Str) -> Bool {
  box = @tab.bounding_boxes(css(".panel {selector}"))[0]
  holds(@window(), box) and holds(@box(".panel"), box)
}

// The title, the close button and the first task's figure.
pub fn Viewer.sees_report(self) -> Bool {
  ["h2", "header button", ".share"].all(part => @sees_in_panel(part))
}

// Scrolls until the label's top is `y` pixels down the window, or as near as the page allows.
pub fn Viewer.scroll_to(self, label: Str, y: F64) {
  @tab.hover(node(label))
  @tab.scroll_by(node(label), 0.0, @tab.bounding_box(node(label)).y - y)
}

// Six sections of ten items, which is more than a window's height.
pub fn sixty() -> Text {
  var text = "Menu:\n"
  for section in ["Shop", "Orders", "Account", "Offers", "Community", "Help"] {
    text.add(" {section}\n")
    for number in 1..=10 { text.add("  {section} {number}\n") }
  }

  text + """
    Task: Track it
    Answer: Orders > Orders 1
    Attempt: Ann | New | Help > Help 10 | chose
    Attempt: Bo | New | Help > .. > Shop > Shop 1 | chose
    """
}
