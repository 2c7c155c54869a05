// Labels that have the same words can be told apart.
import test_tabs { css }
import ./browsing { open_study }

with test_tabs

const twins = """
  Menu:
    Orders
      Track
      Settings
    Account
      Parcels
      Settings
    Help
  Task: Track it
  Answer: Orders > Track
  Answer: Account > Parcels
  Attempt: Ann | New | Orders > Settings | chose
  Attempt: Bo | New | Account > Settings | chose
  Attempt: Cy | New | Account > Settings | chose
  Attempt: Di | New | Help | gave up
  """

test "the ranking and the table give the whole address of a label that has a twin" {
  tab = open_study(twins, 1440, 900)
  expect tab.texts(css(".lures .name")) == ["Account › Settings", "Orders › Settings", "Help"]
  expect tab.texts(css(".lures .count")) == ["2", "1", "1"]
  expect tab.texts(css(".volunteer b")) == ["Ann", "Bo", "Cy", "Di"]
  expect tab.texts(css("tbody td:nth-child(4)"))
    == ["Orders › Settings", "Account › Settings", "Account › Settings", "Help"]
}
