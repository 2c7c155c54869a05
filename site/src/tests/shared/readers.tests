// Reads back what the page says, for the parts that several tests look at.
import test_tabs { BrowserTab, css }

pub fn outcome_counts(tab: BrowserTab) -> List<Text> { tab.texts(css(".outcome .count")) }

// Reads one figure from each label of the tree that has it, as in "Food 3, Help 1".
pub fn figures(tab: BrowserTab, selector: Str) -> Text {
  names = tab.texts(css(".node:has({selector}) .name"))
  numbers = tab.texts(css(".node {selector}"))
  List.filled_by(names.size, i => "{names[i]} {numbers[i]}").join(", ")
}

// The widths of the ribbon into a label: all of it if any went astray, and its right share.
pub fn ribbon(tab: BrowserTab, label: Str) -> List<Text> {
  ["astray", "onward"].map(part => {
    width = tab.attribute(css("g[data-label='{label}'] .{part}"), "stroke-width") else ""
    (width.to_float() else panic("a ribbon has a width")).to_fixed(1)
  })
}

// The verdict on the attempt that's being replayed, with its reason.
pub fn ruling(tab: BrowserTab) -> Text { tab.texts(css(".ruling")).join("") }

// The rest are for the comparison. A row has a bar between its cells.
pub fn task_rows(tab: BrowserTab) -> List<Text> {
  tab.texts(css(".task-table td")).chunks(5).map(cells => cells.join(" | "))
}

pub fn overall(tab: BrowserTab) -> Text {
  covered = tab.texts(css(".overall p"))[0].cut_text(" with attempts").0
  (tab.texts(css(".overall dd")) + [covered]).join(" | ")
}

pub fn unpaired(tab: BrowserTab) -> List<Text> { tab.texts(css(".unpaired :is(h3, li)")) }

pub fn wrong_turn_rows(tab: BrowserTab) -> List<Text> {
  tab.texts(css(".turns td")).chunks(3).map(cells => cells.join(" | "))
}
