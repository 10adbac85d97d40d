// Steps that the page tests of private books share.
import test_tabs { BrowserTab, becomes_true, css, open_tab }
import ./rules/hand { Plan }
import ./rules/link { fragment_for }
import ./rules/manuscript { Manuscript }
import ./storing { Save, as_manuscript, open_with }

pub fn open_manuscript(tab: BrowserTab) {
  tab.click("Books")
  tab.click("Write a book")
}

// Fills in a blank page, with the keyboard.
pub fn write_page(tab: BrowserTab, number: Int, page: Plan) {
  for word in page.fresh {
    tab.type("New words on page {number}", word.name)
    tab.press("enter")
  }

  for word in page.goal.to_save { tab.press_in("Save {word.caps()} on page {number}", "space") }
  for word in page.goal.to_lose { tab.press_in("Lose {word.caps()} on page {number}", "space") }
}

pub fn write(tab: BrowserTab, written: Manuscript) {
  open_manuscript(tab)
  tab.type("Title", written.title)
  for at, page in written.pages {
    if at > 0 { tab.press_in("Add a page", "enter") }
    write_page(tab, at + 1, page)
  }
}

// A tab in which this manuscript has been written already, and is open.
pub fn open_written(written: Manuscript) -> BrowserTab {
  tab = open_with([as_manuscript(written)])
  open_manuscript(tab)
  tab
}

// The words that are marked "save" or "lose", on every page.
pub fn marked(tab: BrowserTab, mark: Str) -> List<Text> {
  tab.texts(css(".marks li:has(.to-{mark}[aria-pressed=true]) strong"))
}

pub fn await_verdicts(tab: BrowserTab) {
  expect becomes_true(60s, () => tab.count(css(".pending")) == 0)
}

// What's said of each hand, once they've all been judged.
pub fn findings(tab: BrowserTab) -> List<Text> {
  await_verdicts(tab)
  tab.texts(css(".verdict span"))
}

// Whether a private book is on its way. A test's clock only moves in a wait, so the check goes on
// until then.
pub fn is_checking(tab: BrowserTab) -> Bool { tab.count(css(".opening")) == 1 }

pub fn await_book(tab: BrowserTab) {
  expect becomes_true(60s, () => tab.count(css(".study, .opening")) == 0)
}

pub fn bind(tab: BrowserTab) {
  tab.press_in("Bind", "enter")
  await_book(tab)
}

// A tab in which this book has just been bound.
pub fn open_bound(written: Manuscript) -> BrowserTab {
  tab = open_written(written)
  bind(tab)
  tab
}

// A tab that has followed a link to this book, and has it open.
pub fn open_linked(written: Manuscript, browser: Str = "tab") -> BrowserTab {
  tab = open_tab("/#{fragment_for(written)}", browser: browser)
  await_book(tab)
  tab
}

// What the shelf lists under "Private press".
pub fn private_books(tab: BrowserTab) -> List<Text> {
  tab.click("Books")
  rows = tab.texts(css(".private-book"))
  tab.click("Close")
  rows
}

// Opens the shelf, and chooses a button of one of its private books, counting from 1.
pub fn choose(tab: BrowserTab, row: Int, button: Str) {
  tab.click("Books")
  tab.press_in(css(".private-books li:nth-child({row}) button", text: button), "enter")
}

pub fn open_private_book(tab: BrowserTab, title: Str) {
  tab.click("Books")
  tab.press_in(css(".private-book", showing: title), "enter")
}

pub fn remove_book(tab: BrowserTab, row: Int) {
  choose(tab, row, "Remove")
  tab.press_in("Remove it", "enter")
  expect tab.is_focused("Write a book")
  tab.click("Close")
}
