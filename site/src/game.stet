// The book that's open.
import ./rules/book { Line, Progress }
import ./rules/library { books }

pub var progress = Progress(books[0])

// This is a page ahead of `progress` from when the page is won until it's turned.
var latest = Progress(books[0])

pub fn win(line: Line) { _ = @latest.turn(line) }

pub fn turn_page() {
  @progress = @latest
  Window.focus("folio")
}
