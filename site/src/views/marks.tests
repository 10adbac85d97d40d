import test_tabs { css }
import ../authoring { marked, open_written }
import ../rules/manuscript { Manuscript }
import ../rules/samples { bells, plan }
import ../storing { stored_manuscript }

with test_tabs

test "a word has one mark at most, which can be taken off again" {
  set_time_limit(120s)
  tab = open_written(Manuscript { pages: bells.pages[..1] })
  tab.click("Lose SILVER on page 1")
  expect marked(tab, "save") == [] and marked(tab, "lose") == ["SILVER", "GLASS"]
  tab.click("Lose GLASS on page 1")
  expect marked(tab, "lose") == ["SILVER"]
}

test "a word that's taken off its page loses its mark there, and later marks stay in sight" {
  set_time_limit(120s)
  tab = open_written(bells)
  tab.click("Remove: CLEAR")
  tab.click("Remove: WARM")
  expect stored_manuscript(tab).pages[1..] == [plan("", "SILVER", ""), bells.pages[2]]
  expect tab.texts(css(".marks li:has(em) strong")) == ["CLEAR"]
  tab.click("Save CLEAR on page 3")
  expect tab.count(css(".marks em")) == 0
}
