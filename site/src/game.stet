// The book that's open, and the player's place in each of the others.
import storage
import ./rules/book { Book, Line, Progress }
import ./rules/library { books }
import ./rules/press { print_edition }
import ./saved { Edition, Saved }

live slot = storage.slot("adjective-eater", Saved {}, on.outside_change: catch_up())

live edition_number = @slot.value.edition
pub live edition = print_edition(@edition_number)

pub var progress = @slot.value.progress_in(last_opened())

// This is a page ahead of `progress` from when the page is won until it's turned.
var latest = @progress

// Counts the pages that have been laid out, so that each one gets a fresh desk.
pub var sitting = 0

fn last_opened() -> Book {
  id = @slot.value.open_book
  if id.starts_with("edition") { return @edition }
  books.first_where(book => book.id == id) else books[0]
}

fn show(take next: Progress) {
  @latest = next
  @progress = next
  @sitting += 1
}

fn save() {
  reached = @latest
  @slot.change(it => it.keep(reached))
}

// Another tab may have played on in this book, and saving from here would undo that.
fn catch_up() {
  theirs = @slot.value.progress_in(@latest.book)
  if theirs.lines != @latest.lines { show(theirs) }
}

pub fn win(line: Line) {
  if @latest.turn(line) { save() }
}

pub fn turn_page() {
  show(@latest)
  Window.focus("folio")
}

pub fn progress_in(book: Book) -> Progress { @slot.value.progress_in(book) }

pub fn open(book: Book) {
  if book.id == @progress.book.id { return }
  show(progress_in(book))
  save()
}

// After the last of the library's books comes the press's, and after that the press prints another.
pub fn open_next() {
  if books.find_where(book => book.id == @progress.book.id) is some(at) {
    open(books.get(at + 1) else @edition)
  } else {
    if @progress.book.id == @edition.id {
      @slot.change(it => it.edition = Edition.of(it.edition + 1) else 1)
    }

    open(@edition)
  }

  Window.focus("folio")
}

pub fn start_again() {
  show(Progress(@progress.book))
  save()
}
