import test_tabs { css, open_tab, role }
import ../playing { arrange }

with test_tabs

test "a sentence's one reading is listed" {
  tab = open_tab("/")
  expect tab.texts(role(:tab)) == ["THE det LIGHT adj STONE noun FALLS verb"]
  arrange(tab, "THE FALLS LIGHT STONE")
  expect tab.texts(role(:tab)) == ["THE det FALLS noun LIGHT verb STONE noun"]
  expect tab.texts(css(".readings h3")) == ["1 reading"]
}

test "words that aren't a sentence have no readings or tree, and the worm says why" {
  tab = open_tab("/")
  arrange(tab, "THE STONE FALLS LIGHT")
  expect tab.count(role(:tab)) == 0 and tab.count(css(".tree")) == 0
  expect tab.texts(css(".stump .bud .long")) == ["determiner", "adjective", "noun", "verb"]
  expect tab.texts(css(".speech"))
    == ["That's no sentence. It stops while I'm still waiting for the verb's object."]
}
