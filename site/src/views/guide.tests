import test_tabs { css, open_tab }
import ../authoring { open_bound }
import ../rules/manuscript { Manuscript }
import ../rules/samples { wide_page }

test "the guide explains the words that are on the page" with test_tabs {
  tab = open_tab("/")
  tab.click("Rules")
  expect tab.texts(css(".glossary dt")) == ["FALLS", "LIGHT", "STONE", "THE"]
  expect tab.texts(css(".glossary dd"))[..5] == [
    "noun (plural, needs a determiner)",
    "verb (singular subject, no object)",
    "adjective",
    "noun (singular)",
    "verb (plural subject, needs an object)",
  ]
  tab.click("Close")
  expect tab.count(css(".glossary")) == 0
}

test "the longest words don't run into their jobs on a phone" with test_tabs {
  set_time_limit(120s)
  tab = open_bound(Manuscript { title: "Wide", pages: [wide_page] })
  tab.resize(320, 800)
  tab.click("Rules")
  expect tab.texts(css(".glossary dt")).has("SHADOWS")
  expect not tab.overflows_horizontally(css(".guide, .glossary dt"))
}
