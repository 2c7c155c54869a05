// Two rounds that are small enough to compare by hand.

// A line such as `3 × Shop | gave up` stands for three attempts. In each task they go to P1, P2 and
// so on. P1 to P10 are of the kind New, and the rest are Regular.
pub fn written_out(short: Str) -> Text {
  var text = "", person = 0
  for line in short.lines() {
    if line.starts_with("Task:") { person = 0 }
    (count, some(attempt)) = line.cut_text(" × ") else {
      text.add("{line}\n")
      continue
    }

    for _ in 0..(count.to_int() else panic("a count comes first")) {
      person += 1
      text.add("Attempt: P{person} | {if person <= 10 { "New" } else { "Regular" }} | {attempt}\n")
    }
  }

  text
}

pub fn spring() -> Text {
  written_out("""
    Study: Spring
    Menu:
      Shop
        Tea
        Cakes
      Account
        Orders
        Vouchers
      Help
    Task: Use a voucher
    Answer: Account > Vouchers
    10 × Shop > Cakes | chose
    3 × Help > .. | gave up
    7 × Account > Vouchers | chose
    Task: Track an order
    Answer: Account > Orders
    2 × Help | chose
    18 × Account > Orders | chose
    Task: Buy tea
    Answer: Shop > Tea
    8 × Shop | gave up
    12 × Shop > Tea | chose
    Task: Buy cake
    Answer: Shop > Cakes
    20 × Shop > Cakes | chose
    """)
}

pub fn summer() -> Text {
  written_out("""
    Study: Summer
    Menu:
      Shop
        Tea
        Vouchers
      My stuff
        Orders
      Help
    Task: Buy tea
    Prompt: You've run out of tea.
    Answer: Shop > Tea
    3 × Shop | gave up
    7 × Shop > Tea | chose
    Task: Use a voucher
    Answer: Shop > Vouchers
    4 × My stuff > Orders | chose
    1 × My stuff > .. > Shop > Vouchers | chose
    15 × Shop > Vouchers | chose
    Task: Track an order
    Answer: My stuff > Orders
    9 × Shop > Tea | chose
    11 × My stuff > Orders | chose
    Task: Ask a question
    Answer: Help
    15 × Shop | gave up
    5 × Help | chose
    """)
}
