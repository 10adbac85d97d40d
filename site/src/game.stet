// The book that's open, and the player's place in each of the others.
import storage
import ./rules/book { Book, Line, Progress }
import ./rules/library { books }
import ./saved { Saved }

live slot = storage.slot("adjective-eater", Saved {}, on.outside_change: catch_up())

pub var progress = @slot.value.progress_in(last_opened(@slot.value))

// This is a page ahead of `progress` from when the page is won until it's turned.
var latest = @progress

// Counts the pages that have been laid out, so that each one gets a fresh desk.
pub var sitting = 0

fn last_opened(kept: Saved) -> Book {
  books.first_where(book => book.id == kept.open_book) else books[0]
}

fn show(take next: Progress) {
  @latest = next
  @progress = next
  @sitting += 1
}

fn save() {
  reached = @latest
  @slot.change(it => it.keep(reached))
}

// Another tab may have played on in this book, and saving from here would undo that.
fn catch_up() {
  theirs = @slot.value.progress_in(@latest.book)
  if theirs.lines != @latest.lines { show(theirs) }
}

pub fn win(line: Line) {
  if @latest.turn(line) { save() }
}

pub fn turn_page() {
  show(@latest)
  Window.focus("folio")
}

pub fn progress_in(book: Book) -> Progress { @slot.value.progress_in(book) }

pub fn open(book: Book) {
  if book.id == @progress.book.id { return }
  show(progress_in(book))
  save()
}

pub fn open_next() {
  at = books.find_where(book => book.id == @progress.book.id) else 0
  open(books[(at + 1) % books.size])
  Window.focus("folio")
}

pub fn start_again() {
  show(Progress(@progress.book))
  save()
}
