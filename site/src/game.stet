// The book that's open, and its page in progress.
import ./attempt { Attempt, Play }
import ./places
import ./rules/book { Book, Line, Progress }
import ./rules/library { books }
import ./rules/press { print_edition }
import ./rules/words { Word }
import ./shelving

// If the last visit was in a private book, the first book stands in until that has been checked.
pub var progress = places.saved.progress_in(last_opened())

// This is a page ahead of `progress` from when the page is won until it's turned.
var latest = @progress

// The save forgets an attempt once it has won, but it stays on show until the page is turned.
var winning_attempt: Attempt? = none

// This follows the save, so that a hint or a spoiled dinner in any tab counts in all of them.
pub live attempt = @winning_attempt else places.saved.attempt_at(@progress)

// Counts the pages that have been laid out, so that each one gets a fresh desk.
pub var sitting = 0

fn last_opened() -> Book {
  if places.saved.open_edition() is some(number) { return print_edition(number) }
  books.first_where(book => book.id == places.saved.open_book) else books[0]
}

fn show(take next: Progress) {
  @latest = next
  @progress = next
  @winning_attempt = none
  @sitting += 1
}

pub fn show_place_in(book: Book) { show(places.saved.progress_in(book)) }

// Another tab may have played on in this book, or started it again.
pub fn catch_up() {
  theirs = places.saved.progress_in(@latest.book)
  if theirs.lines != @latest.lines { show(theirs) }
}

pub fn close_if_removed() {
  if shelving.is_removed(@progress.book.id) { show_place_in(books[0]) }
}

pub fn is_open(id: Str) -> Bool { id == @progress.book.id }

pub fn record(play: Play) {
  // A tab that hasn't heard that its book was removed mustn't save a place in it again.
  id = copy @progress.book.id
  shelving.sync_for(id)
  if is_open(id) { places.record(copy @progress, play) }
}

pub fn win(words: [Word]) {
  id = copy @progress.book.id
  shelving.sync_for(id)
  if not is_open(id) { return }
  served_at = @sitting

  // If there's a save that this tab hasn't heard of, it has to catch up before it moves on.
  places.read_again()
  if not @latest.turn(Line { words, has_star: @attempt.can_earn_star() }) { return }
  @winning_attempt = @attempt
  places.keep(copy @latest)

  // If catching up cleared the desk, there's no dinner left to watch.
  if @sitting != served_at { show(@latest) }
}

pub fn turn_page() {
  show(@latest)
  Window.focus("folio")
}

// Another book may have opened while the player was being asked, so this says which one they meant.
pub fn start_again(id: Text) {
  shelving.sync_for(id)
  if not is_open(id) { return }
  book = copy @progress.book
  places.rub_out(book)
  show(Progress(book))
  Window.focus("folio")
}
