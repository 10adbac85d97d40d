// A book shows a note's lines as they were written.
import test_tabs { BrowserTab, css, open_tab, wait }
import ./authoring { await_book, bind, open_written }
import ./rules/hand { Plan }
import ./rules/link { fragment_for }
import ./rules/manuscript { Manuscript }
import ./rules/samples { moonrise }
import ./storing { stored_books }

with test_tabs

// The widths of a desktop and a phone, each with the height of a line of the note there.
const screens = [(1280, 25.52), (360, 19.76)]

fn lines_shown(tab: BrowserTab, width: Int, line_height: F64) -> F64 {
  tab.resize(width, 800)
  wait(100ms)
  (tab.bounding_box(css(".note")).height / line_height).round()
}

test "a note in verse keeps its lines, in the book and through its link" {
  set_time_limit(120s)
  verse = "Save the moon,\nand lose the amber.\n\nGood luck!"
  author = open_written(moonrise)
  author.paste("Note on page 1", verse)
  bind(author)
  book = stored_books(author)[0]
  expect book.pages[0].note == verse
  reader = open_tab("/#{fragment_for(book)}", browser: "reader")
  await_book(reader)
  for tab in [author, reader] {
    expect tab.texts(css(".note")) == ["Save the moon, and lose the amber. Good luck!"]
    for (width, line_height) in screens { expect lines_shown(tab, width, line_height) == 4.0 }
  }
}

// None of these lines is long enough to wrap, but for its spaces.
const notes: List<Text> = [
  "One line",
  "\nAfter a blank line",
  "Two\n\n\nblank lines",
  "Typed in\r\nWindows",
  "A line\n    and one that's indented\n \nand a last",
  "Spaces" + " ".repeat(180) + "\nfollow",
  "a\n".repeat(99) + "a",
]

test "a note has as many lines as were written, and fits the screen" {
  set_time_limit(120s)
  note = each(notes)
  book = Manuscript { ..moonrise, pages: [Plan { ..moonrise.pages[0], note }] }
  tab = open_tab("/#{fragment_for(book)}")
  await_book(tab)
  for (width, line_height) in screens {
    expect lines_shown(tab, width, line_height) == F64(note.lines().size)
    expect not tab.overflows_horizontally(css("html"))
  }
}
