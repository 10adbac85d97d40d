import test_tabs { css, open_tab, role }
import ../playing { arrange }

with test_tabs

test "a sentence's one reading is listed" {
  tab = open_tab("/")
  expect tab.texts(role(:tab)) == ["THE det LIGHT adj STONE noun FALLS verb"]
  arrange(tab, "THE FALLS LIGHT STONE")
  expect tab.texts(role(:tab)) == ["THE det FALLS noun LIGHT verb STONE noun"]
  expect tab.texts(css(".readings h3")) == ["1 reading"]
}
