import test_tabs { BrowserTab, css, open_tab, wait }
import ../authoring {
  await_book, await_verdicts, bind, open_bound, open_private_book, open_written, private_books,
}
import ../playing { arrange, open_book, place, sentence, stars, start_over, win_with }
import ../rules/manuscript { Manuscript }
import ../rules/samples { bells, dark_pages, faulty_bells, long_pages }
import ../storing { as_shelf, put, stored_manuscript }

with test_tabs

test "binding opens the book and shelves it, and leaves the manuscript as it is" {
  set_time_limit(120s)
  written = Manuscript { ..bells, title: " Bells " }
  tab = open_bound(written)
  expect place(tab) == "Bells, Page 1 of 3" and tab.is_focused(css(".folio"))
  expect private_books(tab) == ["Bells 3 pages"] and stored_manuscript(tab) == written
}

test "Bind works just when the limits are kept and no hand is faulty" {
  set_time_limit(120s)
  tab = open_written(Manuscript { title: "   ", pages: dark_pages })
  for (field, text, readiness) in [
    ("Note on page 2", "", "The book needs a title."),
    ("Title", "a".repeat(41)[..], "The title is too long."),
    ("Title", "a".repeat(40)[..], "Every hand can be won."),
    ("Note on page 2", "b".repeat(201)[..], "The note on page 2 is too long."),
    ("Note on page 2", "b".repeat(200)[..], "Every hand can be won."),
  ] {
    tab.type(field, "")
    tab.paste(field, text)
    await_verdicts(tab)
    expect tab.texts(css(".readiness")) == [readiness]
    expect tab.is_enabled("Bind") == (readiness == "Every hand can be won.")
  }

  tab.click("Lose DARK on page 2")
  await_verdicts(tab)
  expect tab.is_visible("Page 2 has a faulty hand.") and tab.is_disabled("Bind")
  tab.click("Lose DARK on page 2")
  bind(tab)
  tab.resize(320, 640)
  wait(1s)
  expect tab.texts(css(".note")) == [] and not tab.overflows_horizontally(css("html"))
  win_with(tab, "THE DARK STONE LIGHT FALLS")
  wait(1s)
  expect tab.texts(css(".note")) == ["b".repeat(200)]
    and not tab.overflows_horizontally(css("html"))
  tab.click("Books")
  expect not tab.overflows_horizontally(css(".shelf"))
}

fn follow_hints(tab: BrowserTab) -> Text {
  for _ in 0..8 { tab.click("Hint") }
  expect tab.texts(css(".hint")) == ["This arrangement works."]
  sentence(tab)
}

test "a page's goal and its hints follow the hand that the player brings" {
  set_time_limit(120s)
  tab = open_bound(bells)
  win_with(tab, "THE GLASS SILVER RINGS")
  win_with(tab, "THE CLEAR WARM SILVER RINGS")
  expect tab.count(css(".tile")) == 4 and tab.texts(css(".to-save dd")) == ["SILVER"]
  tab.click("Hint")
  expect tab.has_text(css(".hint"), "Try RINGS as the verb.")
  expect follow_hints(tab) == "THE COLD SILVER RINGS"
  win_with(tab, "THE COLD SILVER RINGS")
  expect stars(tab) == [true, true, false]
  expect private_books(tab) == ["Bells Finished, with 2 of 3 stars"]
  start_over(tab)
  win_with(tab, "THE GLASS SILVER RINGS")
  win_with(tab, "THE RINGS CLEAR WARM SILVER")
  expect tab.count(css(".tile")) == 5 and tab.texts(css(".to-save dd")) == ["CLEAR", "SILVER"]
  expect follow_hints(tab) is "THE RINGS CLEAR COLD SILVER" | "RINGS CLEAR THE COLD SILVER"
    | "COLD RINGS CLEAR THE SILVER"
}

test "a private book keeps its place and its page in progress, through reloads and other books" {
  set_time_limit(120s)
  tab = open_bound(bells)
  win_with(tab, "THE GLASS SILVER RINGS")
  arrange(tab, "WARM CLEAR RINGS SILVER THE")
  tab.click("Hint")
  if each(true, false) {
    tab.reload()
  } else {
    open_book(tab, "The Garden Path")
    open_private_book(tab, "Bells")
  }

  await_book(tab)
  expect place(tab) == "Bells, Page 2 of 3" and sentence(tab) == "WARM CLEAR RINGS SILVER THE"
  expect tab.has_text(css(".stake"), "A hint cost it.") and stars(tab) == [true]
}

test "a book of one page leads on to the newest edition, and prints no other" {
  set_time_limit(120s)
  tab = open_bound(Manuscript { title: "Bell", pages: bells.pages[..1] })
  expect private_books(tab) == ["Bell 1 page"]
  win_with(tab, "THE GLASS SILVER RINGS")
  expect tab.is_visible("The worm ate 1 adjective, and you earned 1 of 1 star.")
  tab.click("Open the next book")
  expect place(tab) == "Edition No. 1, Page 1 of 5"
}

test "the longest book binds, even if Bind is chosen before it has been judged" {
  set_time_limit(120s)
  tab = open_bound(Manuscript { title: "Long", pages: long_pages })
  expect place(tab) == "Long, Page 1 of 8"
}

test "a saved book that's been tampered with isn't opened" {
  set_time_limit(120s)
  tab = open_tab("/")
  put(tab, as_shelf([faulty_bells]))
  tab.click("Books")
  tab.click(css(".private-book"))
  await_book(tab)
  expect tab.has_text(css(".toast"), "can't be opened")
    and place(tab) == "Keep the Light, Page 1 of 4"
}
