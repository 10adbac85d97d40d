// A bound book is exactly the manuscript on which Bind was chosen. A worker's job takes 10 ms of a
// test's clock, which only moves in a wait, so the worm is at work until then.
import test_tabs { BrowserTab, css, wait }
import ./authoring { await_verdicts, bind, open_written, private_books, stored_books }
import ./playing { notices, place }
import ./rules/samples { leaves }

with test_tabs

const changed_notice = "The book wasn't bound, since the manuscript changed. Choose Bind again."
const closed_notice = "The book wasn't bound, since the manuscript was closed first."

fn bind_early(tab: BrowserTab) {
  expect tab.is_visible("The worm is still at work…")
  tab.press_in("Bind", "enter")
}

test "typing while Bind waits cancels it, and Bind then takes the whole note" {
  set_time_limit(120s)
  tab = open_written(leaves)
  bind_early(tab)
  tab.type("Note on page 4", "The last page")
  expect notices(tab) == [changed_notice]
  await_verdicts(tab)
  wait(1s)
  expect tab.value("Note on page 4") == "The last page" and stored_books(tab) == []
  bind(tab)
  expect place(tab) == "Leaves, Page 1 of 4" and private_books(tab) == ["Leaves 4 pages"]
  expect stored_books(tab)[0].pages[3].note == "The last page"
}

test "Escape while Bind waits cancels it, and says so" {
  set_time_limit(120s)
  tab = open_written(leaves)
  bind_early(tab)
  tab.press("escape")
  expect notices(tab) == [closed_notice] and private_books(tab) == []
  wait(1s)
  expect tab.count(css(".study")) == 0 and private_books(tab) == []
}
