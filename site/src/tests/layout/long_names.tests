// A label's words fit beside its count, even where the tree is at its narrowest.
import test_tabs { BrowserTab, css, open_tab }
import ../shared/browsing { node, open_file, open_study }
import ../../rules/fixtures { shop_file }
import ../shared/readers { figures }
import ../shared/studies { bank, crowd_choosing, shop_with_dead_ends }

with test_tabs

test "on a phone, Home is whole beside its count" {
  tab = open_tab("/")
  tab.resize(390, 800)
  expect figures(tab, ".visitors").starts_with("Home 320,")
  expect not tab.overflows_horizontally(css(".node .name, .node .pill"))
  expect tab.texts(css(".lures .name, .lures .count"))[..4] == ["Account", "80", "Meals", "23"]
}

test "a label that's too long is cut off at 220 pixels" {
  name = "Long ".repeat(30).trim()
  tab = open_study("Menu:\n {name}\nTask: T\nAnswer: {name}", 390)
  expect 219.0 < tab.bounding_box(node(name)).width < 221.0
  expect tab.overflows_horizontally(css(".node:last-child .name"))
}

table Letters | text: Str {
  ordinary    | "ne"
  narrow      | "il"
  wide        | "mW"
  capitals    | "GO"
  russian     | "жш"
  pictures    | "🍐"
}

type Name = List<Letters> where 1 <= it.size <= 12

table Crowd | attempts: Int {
  few       | 3
  dozens    | 40
  hundreds  | 320
  thousands | 1000
}

test "words are only cut off at the widest that a label gets" (letters: Name, crowd: Crowd) {
  set_time_limit(120s)
  name = letters.map(it => Text(it.text)).join("")
  attempts = crowd_choosing("{name} > {name}", crowd.attempts)
  tab = open_study("Menu:\n {name}\n  {name}\nTask: T\nAnswer: {name} > {name}\n{attempts}", 390)

  // The last label then has a flag, and is in bold.
  tab.visit("/#task=T")
  tab.click("{name} › {name}")
  boxes = tab.bounding_boxes(css(".node"))
  for i, box in boxes {
    is_cut = tab.overflows_horizontally(css(".node:nth-of-type({i + 1}) .name"))
    expect box.width > 219.0 or not is_cut
    if i > 0 { expect boxes[i - 1].x + boxes[i - 1].width + 10.0 < box.x }
  }
}

test "a label with one long word can be read to its end by someone who takes the test" {
  word = "Datenschutzgrundverordnungseinstellungen"
  tab = open_study("Menu:\n {word}\nTask: T\nAnswer: {word}", 390)
  tab.click("Take the test")
  expect not tab.overflows_horizontally(css("dialog .option, dialog .phone"))
}

// Only the tree, the table and the rows of filters are meant to scroll sideways.
fn dashboard_fits(tab: BrowserTab) -> Bool {
  ["html", ".panel", ".ruling", ".clicks", "dialog", ".phone", ".option"].all(part => {
    tab.count(css(part)) == 0 or not tab.overflows_horizontally(css(part))
  })
}

test "every screen fits the window, though each name in the study is one long word" {
  set_time_limit(120s)
  long = "Long".repeat(30)
  var file = Text(shop_file)
  for name in ["Corner", "Food", "Offers", "Ripe", "loaf", "Bo ", "New"] {
    file = file.replace(name, "{long}{name}")
  }

  tab = open_study(file, each(390, 1100))
  for control in [
    css("#tasks .choice:last-child"),
    css(".expected .line:first-of-type .what-if"),
    css(".lures li:first-child button"),
    css("tbody tr:nth-child(3) .volunteer"),
    Text("Take the test"),
    css("dialog .option:first-child"),
  ] {
    tab.click(control)
    expect dashboard_fits(tab)
  }

  tab.press("escape")
  open_file(tab, "Menu:\n {long}\n {long}")
  expect tab.has_text(css("dialog .alert"), long) and dashboard_fits(tab)
}

// Whether all that's in the table shows in its card, with nothing cut off or to scroll to.
fn shows_whole_table(tab: BrowserTab) -> Bool {
  (card, parts) =
    (tab.bounding_box(css(".attempts")), css("table, table :is(b, small, span, button)"))
  not tab.overflows_horizontally(css(":has(> table), th, td"))
    and tab.bounding_boxes(parts).all(it => card.x < it.x and it.x + it.width < card.x + card.width)
}

test "each row of a wordy study shows in full on a laptop" {
  (width, height) = each((1280, 720), (1440, 900))
  tab = open_study(bank(), width, height)
  expect shows_whole_table(tab)
  expect tab.texts(css("tbody tr:first-child td"))[..4] == [
    "Ann Long-standing customer",
    "Find last year's interest certificate for your tax return",
    "Roundabout",
    "Payments and transfers › Notifications and alerts › Change your contact details",
  ]

  expect tab.bounding_boxes(css("tbody tr:first-child .trail > span:not(.sr-only)")).size == 9
}

// A volunteer, a kind of user, a task, a first wrong turn and another click.
const names_in_rows: List<Text> = ["Bo ", "Regular", "loaf", "Offers", "Bread"]

test "any row shows in full, whichever of its names are long, and however the table is sorted" {
  set_time_limit(120s)
  long = each("Change your contact details now ".repeat(8), "Long".repeat(60))
  var file = Text(shop_file)
  for name in each([names_in_rows] + names_in_rows.map(it => List.filled(1, it))) {
    file = file.replace(name, "{long}{name}")
  }

  tab = open_study(file)
  for width in [1280, 1366, 2560] {
    tab.resize(width, 800)
    for column in 1..=4 {
      expect shows_whole_table(tab)
      tab.click(css("th:nth-child({column}) button"))
    }
  }
}

// Beside the filters, the table is at its narrowest in a window that's 1271 wide.
test "Path has two fifths of the table, and no outcome is broken over two lines" {
  tab = open_study(each(Text(shop_file), bank()), each(1271, 1280, 1440, 2560))
  table_width = tab.bounding_box(css("table")).width
  expect tab.bounding_box(css("th:last-child")).width >= 0.4 * table_width
  expect shows_whole_table(tab)
  expect tab.bounding_boxes(css("td .verdict")).all(it => it.height < 25.0)
}

test "the word Participant is whole in a volunteer's name" {
  file = shop_with_dead_ends.replace("Ann |", "Participant 5 |").replace("Bo |", "Participant 10 |")
  tab = open_study(file.replace("Cy |", "Participant |"), each(1271, 1280, 1440), 720)
  line = tab.bounding_box(css("[aria-label='Replay Ed: Buy tea'] b")).height

  // Cy is now just that word, so it's whole if it has one line.
  expect tab.bounding_box(css("[aria-label='Replay Participant: Buy tea'] b")).height == line
  expect tab.bounding_boxes(css(".volunteer b")).all(it => it.height <= 2.0 * line)
  expect tab.bounding_box(css("th:last-child")).width >= 0.4 * tab.bounding_box(css("table")).width
  expect shows_whole_table(tab)
}

test "addresses that wrap in a report are set apart, with room for a bullet before each" {
  tab = open_study(bank(), 1280, 720)
  tab.click(css(".lures button", showing: "Payments and transfers"))
  for extra in ["Extra+1", "Extra+2"] {
    place = "Payments+and+transfers+›+Notifications+and+alerts+›+{extra}"
    tab.visit(
      "{tab.address()}&also=Find+last+year's+interest+certificate+for+your+tax+return|{place}"
    )
  }

  for list in [".truth", ".supposed"] {
    heading = tab.bounding_box(css(".report {list} h4"))
    addresses = tab.bounding_boxes(css(".report {list} li"))
    expect addresses.size == 2 and addresses.all(it => it.height > 1.5 * heading.height)
    expect addresses[1].y > addresses[0].y + addresses[0].height + 3.0
    expect addresses.all(it => it.x > heading.x + 10.0)
  }
}
