import test_tabs { css, open_tab }

test "the guide explains the words that are on the page" with test_tabs {
  tab = open_tab("/")
  tab.click("Rules")
  expect tab.texts(css(".glossary dt")) == ["FALLS", "LIGHT", "STONE", "THE"]
  expect tab.texts(css(".glossary dd"))[..5] == [
    "noun (plural, needs a determiner)",
    "verb (singular subject, no object)",
    "adjective",
    "noun (singular)",
    "verb (plural subject, needs an object)",
  ]
  tab.click("Close")
  expect tab.count(css(".glossary")) == 0
}
