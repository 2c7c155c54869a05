// What the designer can really see. `is_visible` is also true of what's scrolled away or covered.
import test_tabs { BoundingBox, BrowserTab, css }
import ./browsing { node, open_study }

pub table Device | width: Int | height: Int {
  desktop        | 1440       | 900
  laptop         | 1280       | 720
  short_laptop   | 1100       | 500
  tablet         | 800        | 1200
  half_screen    | 800        | 700
  phone          | 390        | 800
  sideways_phone | 800        | 390
}

pub data Viewer { tab: BrowserTab, width: Int, height: Int }

pub fn Viewer.new(study: Str, device: Device) -> Viewer {
  Viewer.sized(study, device.width, device.height)
}

pub fn Viewer.sized(study: Str, width: Int, height: Int) -> Viewer {
  Viewer { tab: open_study(study, width, height), width, height }
}

// A wide window has the panel beside the tree.
pub fn Viewer.is_wide(self) -> Bool { @width > 1010 }

// Scrolling stops on whole pixels, and boxes needn't.
fn holds(outer: BoundingBox, inner: BoundingBox) -> Bool {
  outer.x - 1.0 <= inner.x
    and outer.y - 1.0 <= inner.y
    and inner.x + inner.width <= outer.x + outer.width + 1.0
    and inner.y + inner.height <= outer.y + outer.height + 1.0
}

pub fn Viewer.box(self, selector: Str) -> BoundingBox { @tab.bounding_box(css(selector)) }

fn Viewer.window(self) -> BoundingBox {
  BoundingBox { x: 0.0, y: 0.0, width: F64(@width), height: F64(@height) }
}

// Whether something below the tree's toolbar is inside the window, and not covered.
pub fn Viewer.sees(self, target: Str) -> Bool {
  box = @tab.bounding_box(target)
  holds(@window(), box)
    and not box.overlaps(@box(".toolbar"))
    and not box.overlaps(@box(".inspector"))
}

pub fn Viewer.sees_on_tree(self, target: Str) -> Bool {
  @sees(target) and holds(@box(".scroller"), @tab.bounding_box(target))
}

// Whether the selector's first match is in view. `within` is a box that it scrolls in, which it may
// fill if it's too tall.
pub fn Viewer.sees_in_panel(self, selector: Str, within: Str = ".panel") -> Bool {
  (whole, frame) = (@tab.bounding_boxes(css(".panel {selector}"))[0], @box(within))
  box = BoundingBox { ..whole, height: min(whole.height, max(frame.height, 40.0)) }
  holds(@window(), box) and holds(@box(".panel"), box) and holds(frame, box)
}

// The title, the close button and the first task's figure.
pub fn Viewer.sees_report(self) -> Bool {
  ["h2", "header button", ".share"].all(part => @sees_in_panel(part))
}

// Scrolls until the label's top is `y` pixels down the window, or as near as the page allows.
pub fn Viewer.scroll_to(self, label: Str, y: F64) {
  @tab.hover(node(label))
  @tab.scroll_by(node(label), 0.0, @tab.bounding_box(node(label)).y - y)
}

// Six sections of ten items, which is more than a window's height.
pub fn sixty() -> Text {
  var text = "Menu:\n"
  for section in ["Shop", "Orders", "Account", "Offers", "Community", "Help"] {
    text.add(" {section}\n")
    for number in 1..=10 { text.add("  {section} {number}\n") }
  }

  text + """
    Task: Track it
    Answer: Orders > Orders 1
    Attempt: Ann | New | Help > Help 10 | chose
    Attempt: Bo | New | Help > .. > Shop > Shop 1 | chose
    """
}

// A menu whose labels are too wordy for a laptop's window, and too many for its height.
pub fn bank() -> Text {
  extras = List.filled_by(60, i => "      Extra {i + 1}").join("\n")
  """
    Menu:
      Accounts and cards
        Statements and documents
          Change your contact details
          Download a statement
      Payments and transfers
        Notifications and alerts
          Change your contact details
          Frequently asked questions
    {extras}
    Task: Find last year's interest certificate for your tax return
    Answer: Accounts and cards > Statements and documents > Download a statement
    Answer: Payments and transfers > Notifications and alerts > Frequently asked questions
    Attempt: Ann | Long-standing customer | Payments and transfers > Notifications and alerts > Change your contact details > .. > .. > .. > Accounts and cards > Statements and documents > Download a statement | chose
    Attempt: Bo | New customer | Accounts and cards > Statements and documents > Change your contact details | chose
    """
}

pub type Sections = Int where 1 <= it <= 6
pub type Levels = Int where 0 <= it <= 8
pub type Items = Int where 1 <= it <= 57

// A study whose menu can be as tall, as deep and as wordy as the page accepts. Each section has a
// chain of levels, and then its items. Ann wrongly chooses the item that `choice` picks, and Bo
// goes there, backs all the way out and finds the answer.
pub data Sketch { sections: Sections, levels: Levels, items: Items, is_wordy: Bool, choice: u16 }

pub const largest = Sketch { sections: 6, levels: 8, items: 57, is_wordy: true, choice: 341 }

fn Sketch.name(self, word: Str, number: Int) -> Text {
  "{word} {number}{if @is_wordy { " and so on".repeat(30) } else { "" }}"
}

fn Sketch.chain(self, section: Int) -> List<Text> {
  [@name("Section", section)] + List.filled_by(@levels, level => @name("Level", level))
}

// The names of the labels that Ann opens.
pub fn Sketch.route(self) -> List<Text> {
  @chain(Int(@choice) / @items % @sections) + [@name("Item", Int(@choice) % @items)]
}

// The address of the label that's `depth` levels along Ann's route.
pub fn Sketch.address(self, depth: Int) -> Text { @route()[..depth].join(" › ") }

pub fn Sketch.study(self) -> Text {
  var text = "Menu:\n Goal\n"
  for section in 0..@sections {
    for depth, name in @chain(section) { text.add("{" ".repeat(depth + 1)}{name}\n") }
    for item in 0..@items { text.add("{" ".repeat(@levels + 2)}{@name("Item", item)}\n") }
  }

  text.add("Task: {@name("Task", 1)}\nAnswer: Goal\n")
  path = @route().join(" > ")
  text.add("Attempt: Ann | New | {path} | chose\n")
  text + "Attempt: Bo | New | {path}{" > ..".repeat(@route().size)} > Goal | chose\n"
}
