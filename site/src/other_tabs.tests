// What a tab does with a save that another tab, or another version, has written.
import test_tabs { BrowserTab, css, open_tab }
import ./attempt { Attempt }
import ./playing {
  arrange, dine_on, first_book, open_book, place, sentence, stars, start_over, win_with,
}
import ./rules/book { Book }
import ./rules/library { books }
import ./rules/press { print_edition }
import ./rules/words { spell }
import ./saved { Saved, SavedLine }
import ./storing { as_places, miss, open_at, open_with, save_in, stored_places }

with test_tabs

test "two tabs share one bookmark" {
  first = open_tab("/")
  second = open_tab("/")
  dine_on(first, "THE STONE LIGHT FALLS")
  win_with(second, "THE COLD LIGHT FALLS FAST")
  expect first.is_visible("Page 3 of 4") and first.is_visible("Let the worm dine")
}

test "winning an old page doesn't undo the pages that another tab has won" {
  tab = open_at(books[0], 0)
  arrange(tab, "THE STONE LIGHT FALLS")
  miss(tab, as_places(save_in(books[0], 3)))
  tab.click("Let the worm dine")
  tab.reload()
  expect place(tab) == "Keep the Light, Page 4 of 4"
}

test "opening a book doesn't undo the pages that another tab has won" {
  tab = open_at(books[2], 0)
  miss(tab, as_places(save_in(books[0], 3)))
  open_book(tab, "Keep the Light")
  expect place(tab) == "Keep the Light, Page 4 of 4"
  tab.reload()
  expect place(tab) == "Keep the Light, Page 4 of 4"
}

test "the next edition isn't skipped when another tab has begun it" {
  tab = open_at(print_edition(1), 5)
  miss(tab, as_places(save_in(print_edition(2), 2, edition: 2)))
  tab.click("Open the next book")
  expect place(tab) == "Edition No. 2, Page 3 of 5"
}

test "opening a book doesn't rub out lines that only another version can read" {
  var saved = save_in(books[0], 0)
  saved.bookmarks["garden"] = [SavedLine { sentence: "THE OLD MAN EMPTY ZEBRAS", has_star: true }]
  tab = open_with([as_places(saved)])
  open_book(tab, "The Garden Path")
  expect place(tab) == "The Garden Path, Page 1 of 4"
  expect stored_places(tab).bookmarks == saved.bookmarks
}

type Step = play_on | shuffle | open_written_book | open_edition

// Plays on by winning the page, or by opening the next book if this one is finished.
fn take_step(tab: BrowserTab, step: Step, book: Book, pages: Int) {
  match step {
    :play_on if pages == book.drafts.size => tab.click("Open the next book")
    :play_on => {
      tab.click("Let the worm dine")
      if tab.is_visible("Skip to the end") {
        tab.click("Skip to the end")
        tab.click("Turn the page")
      }
    }
    :shuffle => tab.click("Shuffle")
    :open_written_book => open_book(tab, "The Garden Path")
    :open_edition => open_book(tab, "Edition No.")
  }
}

fn book_on_show(tab: BrowserTab) -> Book {
  shelf = books + [print_edition(1), print_edition(2)]
  shelf.first_where(book => tab.texts(css(".margin h2")) == [book.title]) else panic("no such book")
}

test "whatever a tab has missed, it loses nothing that's saved, and shows the place that's kept" {
  set_time_limit(120s)
  (book, pages) = each((books[0], 1), (print_edition(1), 5))
  var missed = save_in(book, pages)
  (other, won) = each((books[0], 0), (books[0], 3), (books[2], 2), (print_edition(1), 2))
  missed.bookmarks[other.id] = save_in(other, won).bookmarks[other.id]
  missed.open_book = other.id

  step = each(Step.all.filter(it => it != :shuffle or pages < book.drafts.size))
  tab = open_at(book, pages)

  // Moving a tile makes a tab catch up, so the winning order is made first.
  if step == :play_on and book.drafts.get(pages) is some(draft) {
    arrange(tab, spell(draft.answers[0]))
  }

  miss(tab, as_places(missed))
  take_step(tab, step, book, pages)
  now = stored_places(tab)
  for id, lines in missed.bookmarks { expect now.bookmarks[id].strip_prefix(lines) is not none }

  // The press moves on only when its newest edition is finished.
  expect now.edition == 1 or missed.progress_in(print_edition(1)).page is none

  shown = now.progress_in(book_on_show(tab))
  folio = if shown.page is none { "Finished" } else { "Page {shown.lines.size + 1} of" }
  expect tab.has_text(css(".folio"), folio)
}

test "wins that couldn't be saved are saved with the next one that can be" {
  set_time_limit(120s)
  tab = open_at(books[0], 0)
  tab.set_storage_full(true)
  for text in first_book[..2] { win_with(tab, text) }
  tab.set_storage_full(false)
  win_with(tab, first_book[2])
  tab.reload()
  expect place(tab) == "Keep the Light, Page 4 of 4"
}

test "a reload comes back to an edition that another tab has made a back number" {
  set_time_limit(120s)
  tab = open_at(print_edition(1), 5)
  open_tab("/").click("Open the next book")
  start_over(tab)
  win_with(tab, spell(print_edition(1).drafts[0].answers[0]))
  tab.reload()
  expect place(tab) == "Edition No. 1, Page 2 of 5"
}

test "a visit begins at the place that was open, whichever edition is the newest" {
  set_time_limit(120s)
  book = each(books + [print_edition(1), print_edition(12), print_edition(1_000_000)])
  tab = open_with([as_places(save_in(book, 2, edition: each(1, 12)))])
  expect place(tab) == "{book.title}, Page 3 of {book.drafts.size}"
}

// A save of Keep the Light, in which this is the page in progress.
fn save_with(attempt: Attempt) -> Saved {
  var saved = save_in(books[0], attempt.pages_won)
  saved.attempts["light"] = attempt
  saved
}

test "a star that another tab has lost is lost here, even if this tab hasn't heard" {
  set_time_limit(120s)
  tab = open_at(books[0], 0)
  arrange(tab, "THE STONE LIGHT FALLS")
  lost = each(Attempt { pages_won: 0, given: 0 }, Attempt { pages_won: 0, is_spoiled: true })
  miss(tab, as_places(save_with(lost)))
  if each(true, false) { tab.click("Shuffle") }
  win_with(tab, "THE STONE LIGHT FALLS")
  expect stars(tab) == [false] and not stored_places(tab).bookmarks["light"][0].has_star
}

test "a tab that's still on an earlier page changes nothing about the later one" {
  set_time_limit(120s)
  tab = open_at(books[0], 0)
  button = each("Shuffle", "Hint", "Let the worm dine")
  if button == "Let the worm dine" and each(true, false) { arrange(tab, "THE STONE LIGHT FALLS") }
  later = save_with(Attempt { pages_won: 1, order: "COLD FAST FALLS LIGHT THE" })
  miss(tab, as_places(later))
  tab.click(button)
  expect stored_places(tab) == later
  expect sentence(tab) == "COLD FAST FALLS LIGHT THE" and tab.texts(css(".hint")).join("") == ""
}

test "a winning dinner keeps its own hint while another tab plays the next page" {
  set_time_limit(120s)
  (first, second) = (open_tab("/"), open_tab("/"))
  first.click("Hint")
  dine_on(first, "THE STONE LIGHT FALLS")
  arrange(second, "COLD FAST FALLS LIGHT THE")
  expect first.texts(css(".hint")) == ["This arrangement works."]
  expect sentence(first) == "THE STONE LIGHT FALLS"
  first.click("Turn the page")
  expect sentence(first) == "COLD FAST FALLS LIGHT THE"
  win_with(first, "THE COLD LIGHT FALLS FAST")
  expect stars(first) == [false, true]
}

test "a win still counts in a tab that missed the book being started again and played up to it" {
  tab = open_at(books[0], 1)
  arrange(tab, "THE COLD LIGHT FALLS FAST")
  var replayed = save_in(books[0], 1)
  replayed.bookmarks["light"][0].has_star = false
  miss(tab, as_places(replayed))
  tab.click("Let the worm dine")
  expect place(tab) == "Keep the Light, Page 3 of 4" and stars(tab) == [false, true]
}

test "a reload comes back to the book that was last played, though another tab opened another" {
  tab = open_tab("/")
  open_book(open_tab("/"), "The Garden Path")
  tab.click("Let the worm dine")
  tab.reload()
  expect place(tab) == "Keep the Light, Page 1 of 4"
}

test "an order that isn't just the page's tiles is laid out afresh, and its star stays lost" {
  set_time_limit(120s)
  (order, given) = each(
    ("COLD FAST FALLS LIGHT", 0),
    ("COLD FAST FALLS LIGHT LIGHT", 6),
    ("COLD FAST FALLS LIGHT THE STONE", -1),
    ("COLD FAST FALLS LIGHT THE ZEBRA", 0),
  )
  tab = open_with([as_places(save_with(Attempt { pages_won: 1, order, given }))])
  expect sentence(tab) == "THE LIGHT FALLS FAST COLD"
  expect tab.has_text(css(".hint"), "(Another hint will move a word.)")
  win_with(tab, "THE COLD LIGHT FALLS FAST")
  expect stars(tab) == [true, false]
}

test "a hint that couldn't be saved still works, and still costs the star" {
  set_time_limit(120s)
  tab = open_at(books[0], 0)
  tab.set_storage_full(true)
  tab.click("Hint")
  if each(true, false) {
    tab.set_storage_full(false)
    open_tab("/").click("Shuffle")
  }

  tab.click("Hint")
  expect sentence(tab) == "THE STONE LIGHT FALLS"
  win_with(tab, "THE STONE LIGHT FALLS")
  expect stars(tab) == [false]
}
