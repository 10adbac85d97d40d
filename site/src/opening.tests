// Opening a private book, and what may happen while it's being checked.
import test_tabs { BrowserTab, becomes_true, css, open_blank_tab, open_tab, wait }
import ./authoring {
  await_book, is_checking, open_linked, open_manuscript, open_private_book, open_written,
  private_books, remove_book,
}
import ./playing { notices, open_book, place, win_with }
import ./rules/link { fragment_for }
import ./rules/manuscript { Manuscript }
import ./rules/samples { bells, faulty_bells, leaves, moonrise }
import ./saved { Saved }
import ./storing { Save, as_manuscript, as_places, as_shelf, open_with, put, stored_books }

with test_tabs

const moonrise_notice = "“Moonrise” wasn't put on your shelf. To get it, open its link again."

test "a reload while a linked book is being checked goes on to open it, and only that once" {
  set_time_limit(5m)
  tab = open_tab("/#{fragment_for(leaves)}")
  expect is_checking(tab)
  tab.reload()
  await_book(tab)
  expect place(tab) == "Leaves, Page 1 of 4" and private_books(tab) == ["Leaves 4 pages"]
  open_book(tab, "The Garden Path")
  tab.reload()
  await_book(tab)
  expect place(tab) == "The Garden Path, Page 1 of 4" and notices(tab) == []
}

test "choosing another book gives up on a linked one, with a notice that names it" {
  set_time_limit(120s)
  tab = open_tab("/#{fragment_for(moonrise)}")
  expect is_checking(tab)
  open_book(tab, "Keep the Light")
  wait(200ms)
  expect place(tab) == "Keep the Light, Page 1 of 4" and notices(tab) == [moonrise_notice]
  tab.reload()
  await_book(tab)
  expect place(tab) == "Keep the Light, Page 1 of 4" and notices(tab) == []
  tab.visit("/#{fragment_for(moonrise)}")
  await_book(tab)
  expect place(tab) == "Moonrise, Page 1 of 2" and private_books(tab) == ["Moonrise 2 pages"]
}

// Returns as soon as the manuscript has closed, which is before the book has been checked.
fn close_by_binding(tab: BrowserTab) {
  tab.press_in("Bind", "enter")
  expect becomes_true(60s, () => tab.count(css(".study")) == 0) and is_checking(tab)
}

test "a book is on the shelf as soon as Bind has closed the manuscript" {
  set_time_limit(5m)
  tab = open_written(leaves)
  close_by_binding(tab)
  open_book(tab, "The Garden Path")
  wait(200ms)
  expect place(tab) == "The Garden Path, Page 1 of 4" and private_books(tab) == ["Leaves 4 pages"]
  tab.reload()
  expect place(tab) == "The Garden Path, Page 1 of 4" and private_books(tab) == ["Leaves 4 pages"]
}

// Bells is on the shelf, and was last being read.
const reading_bells: List<Save> = [
  as_shelf([bells.fair_copy()]),
  as_places(Saved { open_book: bells.book_id() }),
]

const chimes = Manuscript { ..bells, title: "Chimes" }

// What the player does while Moonrise is being checked, and the book that should then be open.
table Meanwhile      | opens: Str {
  reload             | "Moonrise"
  paste_the_same     | "Moonrise"
  load_a_cut_link    | "Moonrise"
  choose_a_cover     | "The Garden Path"
  choose_bells       | "Bells"
  remove_bells       | "Keep the Light"
  paste_another_link | "Chimes"
  load_another_link  | "Chimes"
}

// A new query makes the browser load the page afresh.
fn carry_out(tab: BrowserTab, step: Meanwhile) {
  match step {
    :reload => tab.reload()
    :paste_the_same => tab.visit("/#{fragment_for(moonrise)}")
    :load_a_cut_link => tab.visit("/?again#book=e")
    :choose_a_cover => open_book(tab, "The Garden Path")
    :choose_bells => open_private_book(tab, "Bells")
    :remove_bells => remove_book(tab, stored_books(tab).size)
    :paste_another_link => tab.visit("/#{fragment_for(chimes)}")
    :load_another_link => tab.visit("/?again#{fragment_for(chimes)}")
  }
}

fn open_title(tab: BrowserTab) -> Text {
  await_book(tab)
  tab.texts(css(".margin h2")).join("")
}

test "whatever happens while a linked book is checked, it's shelved or a notice names it" {
  set_time_limit(120s)
  step = each(Meanwhile.all)
  tab = open_with(reading_bells, address: "/#{fragment_for(moonrise)}")
  expect is_checking(tab) and not stored_books(tab).has(moonrise)
  carry_out(tab, step)
  expect open_title(tab) == step.opens
  is_shelved = stored_books(tab).has(moonrise)
  expect is_shelved == (step.opens == "Moonrise")
  expect notices(tab).count(text => text == moonrise_notice) == if is_shelved { 0 } else { 1 }
  tab.reload()
  expect open_title(tab) == step.opens and notices(tab) == []
  expect stored_books(tab).has(moonrise) == is_shelved
}

test "whatever happens while a newly bound book is checked, it's on the shelf" {
  set_time_limit(120s)
  step = each(Meanwhile.all)
  tab = open_with(reading_bells + [as_manuscript(moonrise)])
  open_manuscript(tab)
  close_by_binding(tab)
  carry_out(tab, step)
  _ = open_title(tab)
  expect stored_books(tab).count(book => book == moonrise) == 1
  expect not notices(tab).has(moonrise_notice)
}

test "a linked book that can't be finished is never shelved, and is refused just once" {
  set_time_limit(120s)
  tab = open_with(reading_bells, address: "/#{fragment_for(faulty_bells)}")
  tab.reload()
  expect stored_books(tab) == [bells.fair_copy()] and open_title(tab) == "Bells"
  expect notices(tab) == ["That book breaks the rules, so it can't be opened."]
  tab.reload()
  expect open_title(tab) == "Bells" and notices(tab) == []
  expect stored_books(tab) == [bells.fair_copy()]
}

test "giving up on a link to a book that's on the shelf already gets no notice" {
  set_time_limit(120s)
  tab = open_with(reading_bells, address: "/#{fragment_for(bells)}")
  open_book(tab, "The Garden Path")
  expect open_title(tab) == "The Garden Path" and notices(tab) == []
}

test "a link outlasts a reload in a browser that can't save, until its book is opened" {
  set_time_limit(120s)
  tab = open_blank_tab()
  tab.set_storage_full(true)
  tab.visit("/#{fragment_for(chimes)}")
  tab.visit("/#{fragment_for(moonrise)}")
  tab.reload()
  expect open_title(tab) == "Moonrise" and tab.address() == "/"
}

test "a saved book that's been tampered with isn't opened" {
  set_time_limit(120s)
  tab = open_tab("/")
  put(tab, as_shelf([faulty_bells]))
  tab.click("Books")
  tab.click(css(".private-book"))
  await_book(tab)
  expect tab.has_text(css(".toast"), "can't be opened")
    and place(tab) == "Keep the Light, Page 1 of 4"
}

// This page is open and these private books are listed, with no notice, now and after a reload.
fn expect_settled_on(tab: BrowserTab, page: Str, listed: [Text]) {
  for is_reloaded in [false, true] {
    if is_reloaded { tab.reload() }
    await_book(tab)
    wait(200ms)
    expect place(tab) == page and notices(tab) == [] and private_books(tab) == listed
  }
}

test "a book that's removed while it's being checked doesn't open" {
  set_time_limit(5m)
  tab = open_with([as_shelf([leaves.fair_copy()])])
  open_book(tab, "The Garden Path")
  open_private_book(tab, "Leaves")
  expect is_checking(tab)
  remove_book(tab, 1)
  expect is_checking(tab)
  expect_settled_on(tab, "The Garden Path, Page 1 of 4", [])
}

// Moonrise is on its second page, and is being checked after a reload.
fn resume_moonrise() -> BrowserTab {
  tab = open_linked(moonrise)
  win_with(tab, "THE AMBER MOON SINGS")
  tab.reload()
  expect is_checking(tab)
  tab
}

test "choosing another book gives up on the last visit's, which keeps its place" {
  set_time_limit(120s)
  tab = resume_moonrise()
  open_book(tab, "The Garden Path")
  expect_settled_on(tab, "The Garden Path, Page 1 of 4", ["Moonrise On page 2 of 2"])
}

test "removing the last visit's book while it's being checked opens Keep the Light" {
  set_time_limit(120s)
  tab = resume_moonrise()
  remove_book(tab, 1)
  expect_settled_on(tab, "Keep the Light, Page 1 of 4", [])
}
