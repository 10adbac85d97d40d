// A new book is never lost in silence while it's being checked. A test's clock only moves in a
// wait, so the check goes on until then.
import test_tabs { BrowserTab, becomes_true, css, open_tab, wait }
import ./authoring { await_book, open_written, private_books }
import ./playing { notices, open_book, place }
import ./rules/link { fragment_for }
import ./rules/manuscript { Manuscript }
import ./rules/samples { leaves, moonrise }

with test_tabs

const moonrise_notice = "“Moonrise” wasn't put on your shelf. To get it, open its link again."

fn is_checking(tab: BrowserTab) -> Bool { tab.count(css(".opening")) == 1 }

test "a reload while a linked book is being checked goes on to open it, and only that once" {
  set_time_limit(5m)
  tab = open_tab("/#{fragment_for(leaves)}")
  expect is_checking(tab)
  tab.reload()
  await_book(tab)
  expect place(tab) == "Leaves, Page 1 of 4" and private_books(tab) == ["Leaves 4 pages"]
  open_book(tab, "The Garden Path")
  tab.reload()
  await_book(tab)
  expect place(tab) == "The Garden Path, Page 1 of 4" and notices(tab) == []
}

test "choosing another book gives up on a linked one, with a notice that names it" {
  set_time_limit(120s)
  tab = open_tab("/#{fragment_for(moonrise)}")
  expect is_checking(tab)
  open_book(tab, "Keep the Light")
  wait(200ms)
  expect place(tab) == "Keep the Light, Page 1 of 4" and notices(tab) == [moonrise_notice]
  tab.reload()
  await_book(tab)
  expect place(tab) == "Keep the Light, Page 1 of 4" and notices(tab) == []
  tab.visit("/#{fragment_for(moonrise)}")
  await_book(tab)
  expect place(tab) == "Moonrise, Page 1 of 2" and private_books(tab) == ["Moonrise 2 pages"]
}

// Returns as soon as the manuscript has closed, which is before the book has been checked.
fn close_by_binding(tab: BrowserTab) {
  tab.press_in("Bind", "enter")
  expect becomes_true(60s, () => tab.count(css(".study")) == 0) and is_checking(tab)
}

test "a book is on the shelf as soon as Bind has closed the manuscript" {
  set_time_limit(5m)
  tab = open_written(leaves)
  close_by_binding(tab)
  open_book(tab, "The Garden Path")
  wait(200ms)
  expect place(tab) == "The Garden Path, Page 1 of 4" and private_books(tab) == ["Leaves 4 pages"]
  tab.reload()
  expect place(tab) == "The Garden Path, Page 1 of 4" and private_books(tab) == ["Leaves 4 pages"]
}
