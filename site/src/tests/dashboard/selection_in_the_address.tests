// A control changes its own part of what's picked out, and keeps the rest.
import test_tabs { BrowserTab, css }
import url
import ../shared/browsing { choose, open_study }
import ../../rules/fixtures { shop_file }
import ../shared/readers { outcome_counts }
import ../shared/studies { round_one }

with test_tabs

const everything: List<Text> = [
  "task=Buy a loaf",
  "outcome=wrong",
  "users=Regular",
  "label=Help",
  "also=Buy a loaf|Offers › Vouchers",
]

fn open_with(parts: [Text]) -> BrowserTab {
  var query = ""
  for part in parts {
    (name, value) = part.cut('=')
    url.add_param(edit query, name, value else "")
  }

  open_study(shop_file, address: "/#{query}")
}

fn address_parts(tab: BrowserTab) -> List<Text> {
  url.parse_query(tab.address().cut('#').1 else "").map(it => "{it.name}={it.value}")
}

test "each control that clears one thing leaves the others" {
  (control, cleared) = each(
    (css(".choice", showing: "All tasks"), "task="),
    (css(".outcome", showing: "Wrong"), "outcome="),
    (css(".choice", showing: "Everyone"), "users="),
    (Text("Close Help"), "label="),
    (Text("Replay Cy: Buy a loaf"), "label="),
    (Text("Undo for “Buy a loaf”"), "also="),
  )

  tab = open_with(everything)
  tab.click(control)
  expect address_parts(tab) == everything.filter(part => not part.starts_with(cleared))
}

test "clearing the filters leaves the label and the what-ifs" {
  tab = open_with(everything)
  choose(tab, "Direct")
  tab.click("Clear the filters")
  expect address_parts(tab) == everything[3..]
}

test "a report's button shows its own task, and changes nothing else" {
  tab = open_with(everything)
  tab.click(css("#attracts button", text: "Show this task on the tree"))
  expect address_parts(tab) == ["task=Buy pears"] + everything[1..]
}

test "a what-if is added to all that's there" {
  tab = open_with(everything)
  tab.click("What if “Buy pears” were also in Food › Bread?")
  expect address_parts(tab) == everything + ["also=Buy pears|Food › Bread"]
}

test "whatever is picked out, none of it is in the part of the address that a host is sent" {
  tab = open_with(everything.filter(_ => each(true, false)))
  tab.click("Food")
  expect tab.address().cut('#').0 == "/"
}

test "a link that has its selection after a ? still works, and the next click moves that" {
  tab = open_study(shop_file, address: "/?task=Buy+a+loaf&label=Help")
  expect tab.is_visible("Close Help")
  choose(tab, "New")
  expect tab.address() == "/#task=Buy+a+loaf&users=New&label=Help"
  tab.back()
  tab.click("Close Help")
  choose(tab, "All tasks")
  expect tab.address() == "/"
}

test "a study that's open alone ignores an address's round and view" {
  tab = open_study(round_one, address: "/#task=Buy+tea&round=after&view=comparison")
  expect tab.texts(css(".masthead p, #tasks [aria-pressed=true]")) == ["One", "Buy tea 50%"]
  expect tab.count(css("[role=tab]")) == 0 and outcome_counts(tab) == ["1", "0", "1", "0"]
}
