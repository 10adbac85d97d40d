import test_tabs { css, open_tab }
import ../authoring { marked, open_manuscript, open_written, write, write_page }
import ../rules/manuscript { Manuscript }
import ../rules/samples { bells, long_pages, moonrise }
import ../storing { stored_manuscript }

with test_tabs

test "a manuscript that's written by keyboard is all there after a reload" {
  set_time_limit(120s)
  tab = open_tab("/")
  write(tab, bells)
  expect stored_manuscript(tab) == bells
  tab.type("Note on page 2", "Ding.")
  tab.reload()
  open_manuscript(tab)
  expect tab.value("Title") == "Bells" and tab.value("Note on page 2") == "Ding."
  expect tab.texts(css(".chip")).join(" ").replace(" ×", "")
    == "THE SILVER GLASS RINGS CLEAR WARM COLD"
  expect marked(tab, "save") == ["SILVER", "SILVER", "SILVER", "CLEAR"]
  expect marked(tab, "lose") == ["GLASS", "WARM", "COLD"]
}

test "a flag counts as two of a title's characters" {
  set_time_limit(120s)
  tab = open_written(moonrise)
  tab.type("Title", "{"a".repeat(39)}🇫🇷")
  expect tab.texts(css("#title-length")) == ["41 of 40 characters, which is 1 too many"]
  expect tab.is_visible("The title is too long.") and tab.is_disabled("Bind")
  tab.type("Title", "{"a".repeat(38)}🇫🇷")
  expect tab.texts(css("#title-length")) == ["40 of 40 characters"] and tab.is_enabled("Bind")
}

test "pages can be removed down to the last, and added up to the eighth" {
  set_time_limit(120s)
  tab = open_written(Manuscript { pages: long_pages })
  expect tab.is_disabled("Add a page")
  tab.press_in("Remove page 2", "enter")
  expect stored_manuscript(tab).pages == long_pages[..1] + long_pages[2..]
  expect tab.is_focused(css("#plan-1"))
  tab.press_in("Add a page", "enter")
  expect tab.is_focused(css("#plan-7"))
  write_page(tab, 8, long_pages[1])
  for _ in 0..7 { tab.press_in("Remove page 1", "enter") }
  expect stored_manuscript(tab).pages == [long_pages[1]] and tab.is_disabled("Remove page 1")
}

test "two tabs write in the one manuscript" {
  set_time_limit(120s)
  (first, second) = (open_written(bells), open_tab("/"))
  open_manuscript(second)
  first.type("Title", "Chimes")
  second.type("Note on page 1", "Ding.")
  first.click("Remove page 3")
  expect second.value("Title") == "Chimes" and first.value("Note on page 1") == "Ding."
  expect second.count(css(".plan")) == 2
}
