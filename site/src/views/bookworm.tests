import test_tabs { css, open_tab }
import ../playing { arrange }

with test_tabs

test "the worm looks doubtful when the words aren't a sentence" {
  tab = open_tab("/")
  expect tab.count(css(".worm.waiting")) == 1
  arrange(tab, "FALLS THE LIGHT STONE")
  expect tab.count(css(".worm.doubtful")) == 1
}
