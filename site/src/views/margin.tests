import test_tabs { BrowserTab, css, open_tab, wait }
import ../authoring { bind, open_linked, open_written }
import ../playing { open_book, win_with }
import ../rules/hand { Plan }
import ../rules/library { books }
import ../rules/manuscript { Manuscript }
import ../rules/press { print_edition }
import ../rules/samples { moonrise }
import ../storing { open_at, stored_books }

with test_tabs

test "a later page shows its own note and nudge, and its goal for the words that reached it" {
  set_time_limit(120s)
  is_past_spared = each(true, false)
  tab = open_tab("/")
  open_book(tab, "The Giant's Doubt")
  win_with(tab, "THE OLD GIANT WAVES CALM")
  win_with(tab, "THE COLD GIANT WAVES CALM SHIPS")
  win_with(
    tab,
    if is_past_spared {
      "THE CALM GIANT WAVES PAST SHIPS"
    } else {
      "THE CALM PAST GIANT WAVES SHIPS"
    },
  )

  to_lose: List<Text> = if is_past_spared { ["PAST", "SALT"] } else { ["SALT"] }
  expect tab.texts(css(".to-lose dd")).sorted() == to_lose
  expect tab.texts(css(".tile.unwanted .word")) == to_lose
  expect tab.texts(css(".to-save dd")) == ["GIANT", "BRAVE"]
  expect tab.texts(css(".tile.precious .word")) == ["GIANT", "BRAVE"]
  expect tab.has_text(css(".note"), "Clear the decks.")
  tab.click("Hint")
  expect tab.has_text(css(".hint"), "BRAVE can be what waves do")
}

test "on a phone of 360 by 800, the buttons of a book's first page are on the screen" {
  set_time_limit(120s)
  tab = open_at(each(books + [print_edition(1)]), 0)
  tab.resize(360, 800)
  wait(1s)
  for button in ["Shuffle", "Let the worm dine", "Hint"] {
    box = tab.bounding_box(button)
    expect box.height >= 44.0 and box.y + box.height <= 800.0
  }
}

fn open_with_note(note: Str, browser: Str) -> BrowserTab {
  open_linked(
    Manuscript { ..moonrise, pages: [Plan { ..moonrise.pages[0], note }] },
    browser: browser,
  )
}

fn note_height(tab: BrowserTab, width: Int) -> F64 {
  tab.resize(width, 800)
  wait(100ms)
  tab.bounding_box(css(".note")).height
}

// A note is measured against one of a single letter, on a desktop and on a phone.
fn expect_note_to_show(tab: BrowserTab, lines: Int) {
  ruler = open_with_note("a", "ruler")
  for width in [1280, 360] {
    expect (note_height(tab, width) / note_height(ruler, width)).round() == F64(lines)
    expect not tab.overflows_horizontally(css("html"))
  }
}

test "a note in verse keeps its lines, in the book and through its link" {
  set_time_limit(120s)
  verse = "Save the moon,\nand lose the amber.\n\nGood luck!"
  author = open_written(moonrise)
  author.paste("Note on page 1", verse)
  bind(author)
  book = stored_books(author)[0]
  expect book.pages[0].note == verse
  reader = open_linked(book, browser: "reader")
  for tab in [author, reader] {
    expect tab.texts(css(".note")) == ["Save the moon, and lose the amber. Good luck!"]
    expect_note_to_show(tab, 4)
  }
}

// None of these lines is long enough to wrap, but for its spaces.
const notes: List<Text> = [
  "One line",
  "\nAfter a blank line",
  "Two\n\n\nblank lines",
  "Typed in\r\nWindows",
  "A line\n    and one that's indented\n \nand a last",
  "Spaces" + " ".repeat(180) + "\nfollow",
  "a\n".repeat(99) + "a",
]

test "a note has as many lines as were written, and fits the screen" {
  set_time_limit(120s)
  note = each(notes)
  expect_note_to_show(open_with_note(note, "reader"), note.lines().size)
}
