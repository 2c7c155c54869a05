// The figures for the sample study were worked out from sample.txt by a separate script.
import test_tabs { css, open_tab }
import ./tests/shared/browsing { open_shop }
import ./tests/shared/readers { outcome_counts }
import ./tests/shared/studies { sample_counts }

with test_tabs

test "the page opens on every attempt" {
  tab = open_tab("/")
  expect outcome_counts(tab) == sample_counts
  expect tab.texts(css(".outcome small")) == ["45%", "16%", "24%", "15%"]
  expect tab.texts(css("#tasks .rate"))
    == ["60%", "38%", "83%", "50%", "60%", "20%", "50%", "90%", "93%"]
  expect tab.texts(css("#kinds .rate")) == ["60%", "55%", "75%", "53%"]
}

test "clicking at random never breaks the page" {
  set_time_limit(120s)
  tab = open_shop()
  tab.set_frame_rate(4)
  tab.run_random_steps(120)
}
