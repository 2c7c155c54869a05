// Opening a study, and keeping it in the tab.
import test_tabs { css, open_tab }
import ../shared/browsing { choose, open_file, open_shop, open_study }
import ../../rules/fixtures { shop_file }
import ../../sample
import ../../views/open_dialog
import ../shared/readers { outcome_counts }
import ../shared/studies { round_one, sample_counts, shop_counts }

with test_tabs

test "a study that's opened lasts through a reload, until the sample is asked for" {
  tab = open_tab("/")
  open_file(tab, shop_file)
  expect not tab.is_visible(css("dialog"))
  tab.reload()
  expect tab.is_visible("Corner shop") and outcome_counts(tab) == shop_counts

  tab.click("Open a study")
  tab.click("Show the sample")
  expect outcome_counts(tab) == sample_counts
}

test "a study stays with its own tab, and nothing that outlasts the tab has it" {
  tab = open_tab("/")
  open_file(tab, shop_file)
  expect tab.is_visible("Corner shop") and tab.stored_keys(:tab).has("study")
  expect not tab.stored_keys(each(:local, :device, :unsent)).has("study")
  expect outcome_counts(open_tab("/")) == sample_counts
}

test "a reload asks the site's host for an address that names nothing in the study" {
  tab = open_shop()
  choose(tab, "Buy a loaf")
  choose(tab, "New")
  tab.click("Offers")
  tab.click("What if “Buy a loaf” were also in Offers › Ripe now?")

  // A browser sends all of an address but its fragment.
  expect tab.address().cut('#').0 == "/"
  tab.reload()
  expect outcome_counts(tab) == ["1", "1", "0", "0"] and tab.is_visible("Close Offers")
}

test "a study is shown even if the tab has no room to keep it" {
  tab = open_tab("/")
  tab.set_storage_full(true)
  open_file(tab, shop_file)
  expect outcome_counts(tab) == shop_counts
}

test "of several files dropped at once, only the first is opened" {
  tab = open_tab("/")
  tab.click("Open a study")
  tab.add_file("shop.txt", "text/plain", shop_file)
  tab.add_file("example.txt", "text/plain", open_dialog.example)
  tab.drop_files(css(".drop"), ["shop.txt", "example.txt"])
  expect outcome_counts(tab) == shop_counts and tab.is_visible("Compare with a later round")
}

test "a file of just 1 MB is opened" {
  tab = open_tab("/")
  open_file(tab, "{shop_file}\n".pad_end(1_000_000, fill: '#'))
  expect outcome_counts(tab) == shop_counts
}

test "opening a study clears the filters, and going Back to the old ones does no harm" {
  tab = open_tab("/")
  choose(tab, "Change your card")
  open_file(tab, shop_file)
  expect tab.address() == "/"
  tab.back()
  expect outcome_counts(tab) == shop_counts
}

test "a file that can't be used is explained, and the study stays as it was" {
  tab = open_shop()
  open_file(tab, shop_file.replace("Offers > Vouchers > .. |", "Offers > Coupons |"))
  expect tab.is_visible("Line 21: There's no “Coupons” in “Offers”.")
  open_file(tab, [0xff, 0xfe, 0x00])
  expect tab.is_visible("That file isn't plain text.")
  open_file(tab, "#".repeat(1_000_001))
  expect tab.has_text(css("dialog .alert"), "over 1 MB")
  tab.click("Close")
  expect outcome_counts(tab) == shop_counts
}

test "a file that can't be used doesn't clear the filters or the what-ifs" {
  address = "/#users=New&also=Buy+a+loaf%7CHelp"
  tab = open_study(shop_file, address: address)
  open_file(tab, "Nonsense")
  expect tab.has_text(css("dialog .alert"), "Line 1:") and tab.address() == address
}

test "the dialog's own example can be opened" {
  tab = open_tab("/")
  open_file(tab, open_dialog.example)
  expect outcome_counts(tab) == ["0", "1", "0", "1"]
}

test "the sample is downloaded as it is" {
  tab = open_shop()
  tab.click("Open a study")
  tab.click("Download the sample")
  expect tab.downloads().map(file => file.text()) == [sample.text]
}

test "a study that nobody has tried yet still shows its menu" {
  tab = open_tab("/")
  open_file(tab, "Menu:\n  Only\nTask: Find it\nAnswer: Only")
  expect tab.texts(css(".node .name")) == ["Home", "Only"]
  expect tab.texts(css(".rate")) == ["–", "–", "–"]
}

test "a volunteer or a kind of user that's typed in two ways that read the same is one" {
  tab = open_tab("/")
  open_file(tab, """
    Menu:
      Pears
    Task: Buy pears
    Answer: Pears
    Attempt: Zo\u{eb} | New user | Pears | chose
    Task: Buy more
    Answer: Pears
    Attempt: Zoe\u{308} | New\u{a0}user | | gave up
    """)
  expect tab.texts(css("#kinds .choice")) == ["Everyone 50%", "New user 50%"]
  expect tab.has_text(css(".headline p"), "1 volunteer tried")
}

test "the rest of the Menu line is ignored, and a volunteer can be of two kinds in two tasks" {
  tab = open_tab("/")
  open_file(tab, round_one)
  expect tab.texts(css(".node .name")) == ["Home", "Shop", "Tea", "Help"]
  expect tab.texts(css(".headline p"))[0].starts_with("2 volunteers tried 2 tasks")
  expect tab.texts(css("#kinds .choice")) == ["Everyone 67%", "New 50%", "Regular 100%"]
}

test "a file of 0 bytes is refused as a study and as a later round, and isn't the sample" {
  tab = open_study(round_one)
  for button in ["Open a study", "Compare with a later round"] {
    tab.click(button)
    open_file(tab, "")
    expect tab.texts(css("dialog .alert")) == ["There are no tasks in this file."]
    tab.click("Close")
    expect tab.texts(css(".masthead p")) == ["One"] and tab.count(css("[role=tab]")) == 0
    expect outcome_counts(tab) == ["2", "0", "1", "0"]
  }
}
