// The studies that several page tests open. The rules' tests share theirs from rules/fixtures.tests
// and rules/seasons.tests.

// How many attempts were direct, roundabout, wrong and abandoned, in the sample and in `shop_file`.
pub const sample_counts: List<Text> = ["143", "50", "78", "49"]
pub const shop_counts: List<Text> = ["2", "2", "4", "2"]

// The lines of a file in which `people` volunteers each choose the item at the end of `path`.
pub fn crowd_choosing(path: Str, people: Int) -> Text {
  List.filled_by(people, i => "Attempt: P{i} | New | {path} | chose\n").join("")
}

// Most of its volunteers back out of a wrong label, and two of its labels are called Offers.
pub const shop_with_dead_ends = """
  Study: Corner shop
  Menu:
    Shop
      Tea
      Cakes
      Offers
    Account
      Orders
      Offers
    Help
  Task: Buy tea
  Answer: Shop > Tea
  Attempt: Ann | New | Account > Orders > .. > .. > Shop > Tea | chose
  Attempt: Bo | New | Help > .. > Help > .. > Shop > Cakes > .. > Tea | chose
  Attempt: Cy | Regular | Account > Offers > .. > Orders | chose
  Attempt: Di | Regular | Shop > Tea | chose
  Attempt: Ed | Regular | Help | gave up
  Task: Track an order
  Answer: Account > Orders
  Attempt: Ann | New | Help > .. | gave up
  Attempt: Bo | New | Shop > Offers > .. > Cakes > .. > .. > Account > Orders | chose
  Attempt: Cy | Regular | Shop > .. > Help > .. > Account > Orders | chose
  Attempt: Di | Regular | Account > Orders | chose
  """

// Six sections of ten items, which is more than a window's height.
pub fn sixty() -> Text {
  var text = "Menu:\n"
  for section in ["Shop", "Orders", "Account", "Offers", "Community", "Help"] {
    text.add(" {section}\n")
    for number in 1..=10 { text.add("  {section} {number}\n") }
  }

  text + """
    Task: Track it
    Answer: Orders > Orders 1
    Attempt: Ann | New | Help > Help 10 | chose
    Attempt: Bo | New | Help > .. > Shop > Shop 1 | chose
    """
}

// A menu whose labels are too wordy for a laptop's window, and too many for its height.
pub fn bank() -> Text {
  extras = List.filled_by(60, i => "      Extra {i + 1}").join("\n")
  """
    Menu:
      Accounts and cards
        Statements and documents
          Change your contact details
          Download a statement
      Payments and transfers
        Notifications and alerts
          Change your contact details
          Frequently asked questions
    {extras}
    Task: Find last year's interest certificate for your tax return
    Answer: Accounts and cards > Statements and documents > Download a statement
    Answer: Payments and transfers > Notifications and alerts > Frequently asked questions
    Attempt: Ann | Long-standing customer | Payments and transfers > Notifications and alerts > Change your contact details > .. > .. > .. > Accounts and cards > Statements and documents > Download a statement | chose
    Attempt: Bo | New customer | Accounts and cards > Statements and documents > Change your contact details | chose
    """
}

pub type Sections = Int where 1 <= it <= 6
pub type Levels = Int where 0 <= it <= 8
pub type Items = Int where 1 <= it <= 57

// A study whose menu can be as tall, as deep and as wordy as the page accepts. Each section has a
// chain of levels, and then its items. Ann wrongly chooses the item that `choice` picks, and Bo
// goes there, backs all the way out and finds the answer.
pub data Sketch { sections: Sections, levels: Levels, items: Items, is_wordy: Bool, choice: u16 }

pub const largest = Sketch { sections: 6, levels: 8, items: 57, is_wordy: true, choice: 341 }

fn Sketch.name(self, word: Str, number: Int) -> Text {
  "{word} {number}{if @is_wordy { " and so on".repeat(30) } else { "" }}"
}

fn Sketch.chain(self, section: Int) -> List<Text> {
  [@name("Section", section)] + List.filled_by(@levels, level => @name("Level", level))
}

// The names of the labels that Ann opens.
pub fn Sketch.route(self) -> List<Text> {
  @chain(Int(@choice) / @items % @sections) + [@name("Item", Int(@choice) % @items)]
}

// The address of the label that's `depth` levels along Ann's route.
pub fn Sketch.address(self, depth: Int) -> Text { @route()[..depth].join(" › ") }

pub fn Sketch.study(self) -> Text {
  var text = "Menu:\n Goal\n"
  for section in 0..@sections {
    for depth, name in @chain(section) { text.add("{" ".repeat(depth + 1)}{name}\n") }
    for item in 0..@items { text.add("{" ".repeat(@levels + 2)}{@name("Item", item)}\n") }
  }

  text.add("Task: {@name("Task", 1)}\nAnswer: Goal\n")
  path = @route().join(" > ")
  text.add("Attempt: Ann | New | {path} | chose\n")
  text + "Attempt: Bo | New | {path}{" > ..".repeat(@route().size)} > Goal | chose\n"
}

// Two tiny rounds, whose labels and tasks come in different orders. Only One has Regular users, and
// only Two has Staff.
pub const round_one = """
  Study: One
  Menu: as of May
    Shop
      Tea
    Help
  Task: Buy tea
  Answer: Shop > Tea
  Attempt: Ann | New | Help | chose
  Attempt: Bo | New | Shop > Tea | chose
  Task: Get help
  Answer: Help
  Attempt: Ann | Regular | Help | chose
  """

pub const round_two = """
  Study: Two
  Menu:
    Help
    Shop
      Tea
  Task: Get help
  Answer: Help
  Attempt: Cy | New | Shop > Tea | chose
  Task: Buy tea
  Answer: Shop > Tea
  Attempt: Cy | New | Shop > Tea | chose
  Attempt: Di | Staff | Help | chose
  """
