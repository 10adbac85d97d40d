// Copying and removing private books, and keeping the shelf whole when other tabs save it.
import test_tabs { BrowserTab, css, open_tab }
import ./authoring {
  await_book, bind, choose, open_bound, open_manuscript, open_written, private_books, remove_book,
}
import ./playing { arrange, open_book, place, stars, win_with }
import ./rules/hand { Plan }
import ./rules/samples { bells, moonrise }
import ./saved { Saved }
import ./storing {
  as_manuscript, as_places, as_shelf, miss, put, shelf_key, stored_manuscript, stored_places,
}

with test_tabs

test "a changed copy is another book, the same one is listed once, and Remove takes just that" {
  set_time_limit(120s)
  tab = open_bound(bells)
  win_with(tab, "THE GLASS SILVER RINGS")
  choose(tab, 1, "Edit a copy")
  tab.type("Note on page 1", "Ding.")
  bind(tab)
  both: List<Text> = ["Bells 3 pages", "Bells On page 2 of 3"]
  expect private_books(tab) == both and tab.is_visible("Ding.")
  open_manuscript(tab)
  tab.type("Note on page 1", "")
  bind(tab)
  expect place(tab) == "Bells, Page 2 of 3" and private_books(tab) == both
  remove_book(tab, 2)
  expect place(tab) == "Keep the Light, Page 1 of 4"
  tab.reload()
  expect place(tab) == "Keep the Light, Page 1 of 4" and private_books(tab) == ["Bells 3 pages"]

  // Its saved place has gone with it.
  open_manuscript(tab)
  bind(tab)
  expect place(tab) == "Bells, Page 1 of 3"
}

test "Edit a copy asks only before it overwrites different work" {
  set_time_limit(120s)
  tab = open_bound(bells)
  (work, asks) = each(
    (Manuscript {}, false),
    (Manuscript { ..bells, title: "Bells " }, false),
    (Manuscript { pages: [Plan { note: "A start." }] }, true),
  )
  miss(tab, as_manuscript(work))
  choose(tab, 1, "Edit a copy")
  expect tab.is_visible("Overwrite the manuscript?") == asks
  if asks {
    tab.click("Cancel")
    expect stored_manuscript(tab) == work
    tab.click("Edit a copy")
    tab.click("Overwrite")
  }

  expect tab.value("Title") == "Bells" and stored_manuscript(tab) == bells.fair_copy()
}

test "Remove asks first, and leaves the book that's open alone if that's another" {
  set_time_limit(120s)
  tab = open_bound(bells)
  win_with(tab, "THE GLASS SILVER RINGS")
  tab.click("Hint")
  open_book(tab, "The Garden Path")
  win_with(tab, "THE OLD MAN EMPTY BOATS")
  choose(tab, 1, "Remove")
  tab.click("Cancel")
  expect tab.texts(css(".private-book")) == ["Bells On page 2 of 3"]
  tab.click("Close")
  remove_book(tab, 1)
  tab.reload()
  expect place(tab) == "The Garden Path, Page 2 of 4" and stars(tab) == [true]
  expect stored_places(tab).bookmarks.keys() == ["garden"]
    and stored_places(tab).attempts.is_empty()
}

test "a book that another tab removes closes, and a question about it can't rub out the next one" {
  set_time_limit(120s)
  first = open_bound(Manuscript { ..bells, pages: bells.pages[..1] })
  win_with(first, "THE GLASS SILVER RINGS")
  first.click("Start this book again")
  second = open_tab("/")
  await_book(second)
  remove_book(second, 1)
  win_with(second, "THE STONE LIGHT FALLS")
  first.click("Start again")
  expect place(first) == "Keep the Light, Page 2 of 4" and stars(first) == [true]
}

test "a tab that missed a book's removal saves nothing in it" {
  set_time_limit(120s)
  tab = open_bound(bells)
  arrange(tab, "THE GLASS SILVER RINGS")
  miss(tab, as_shelf([]))
  miss(tab, as_places(Saved {}))
  tab.click(each("Hint", "Let the worm dine"))
  expect place(tab) == "Keep the Light, Page 1 of 4" and stored_places(tab) == Saved {}
  expect tab.is_visible("Let the worm dine")
}

// What another tab leaves when it binds a book, having last read only Bells.
const their_shelf =
  as_shelf([Manuscript { ..bells, title: "Theirs" }, bells].map(it => it.fair_copy()))

test "a tab that missed another's book keeps it when it binds its own" {
  set_time_limit(120s)
  tab = open_bound(bells)
  miss(tab, their_shelf)
  open_manuscript(tab)
  tab.type("Title", "Mine")
  bind(tab)
  expect private_books(tab) == ["Mine 3 pages", "Theirs 3 pages", "Bells 3 pages"]
}

test "a book can be written, bound and played when the browser can't save it" {
  set_time_limit(120s)
  tab = open_written(bells)
  tab.set_storage_full(true)
  tab.type("Title", "Unsaved")
  bind(tab)
  win_with(tab, "THE GLASS SILVER RINGS")
  expect place(tab) == "Unsaved, Page 2 of 3" and private_books(tab) == ["Unsaved On page 2 of 3"]

  // The book is saved along with the next move that can be.
  tab.set_storage_full(false)
  tab.click("Shuffle")
  tab.reload()
  await_book(tab)
  expect place(tab) == "Unsaved, Page 2 of 3"
}

// A tab of an older version sets aside a shelf that it can't read, and saves its own.
fn bind_in_older_tab(tab: BrowserTab, is_heard: Bool) {
  tab.store(:local, "{shelf_key}.unread", tab.stored(:local, shelf_key) else "", is_heard: is_heard)
  put(tab, their_shelf, is_heard: is_heard)
}

test "a book that an older version's tab saved over comes back, until it's removed" {
  set_time_limit(120s)
  tab = open_written(moonrise)
  put(tab, as_shelf([bells.fair_copy()]))
  bind(tab)
  win_with(tab, "THE AMBER MOON SINGS")
  notices = each("at once", "at the next move", "at the next visit")
  bind_in_older_tab(tab, notices == "at once")
  if notices == "at the next move" { tab.click("Shuffle") }
  if notices == "at the next visit" { tab.reload() }
  await_book(tab)
  expect private_books(tab) == ["Theirs 3 pages", "Moonrise On page 2 of 2", "Bells 3 pages"]
  expect place(tab) == "Moonrise, Page 2 of 2" and stars(tab) == [true]
  remove_book(tab, 2)
  tab.reload()
  expect private_books(tab) == ["Theirs 3 pages", "Bells 3 pages"]
}

test "no book is taken back over a shelf that can't be read, or from text that can't" {
  set_time_limit(120s)
  (good, bad) = (as_shelf([bells]).text, Text(`{"books":[{"pages":7}]}`))
  (kept, set_aside) = each((good, bad), (bad, good))
  tab = open_tab("/")
  tab.store(:local, shelf_key, kept)
  tab.store(:local, "{shelf_key}.unread", set_aside)
  tab.reload()
  expect tab.stored(:local, shelf_key) == kept
  expect tab.stored(:local, "{shelf_key}.unread") == set_aside
}
