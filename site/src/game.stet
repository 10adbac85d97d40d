// The book that's open, and the player's place in each of the others.
import storage
import worker
import ./attempt { Attempt, Play }
import ./notices
import ./places
import ./rules/book { Book, Line, Progress }
import ./rules/library { books }
import ./rules/manuscript { Manuscript }
import ./rules/press { print_edition }
import ./rules/words { Word }
import ./shelving

live edition_number = places.saved.edition
pub live edition = print_edition(@edition_number)

pub var progress = places.saved.progress_in(last_opened())

// The private book that this visit begins in, until it's checked. `progress` only stands in for it.
var unresumed: Manuscript? = shelving.books.get(places.saved.open_book)

// The linked book that's being checked. The tab keeps it, so that a reload goes on to open it.
live linked =
  storage.slot<Manuscript?>("adjective-eater-link", none, area: :session, shows_notice: false)

pub live is_link_unsaved = @linked.value is not none and @linked.has_failed

pub live is_opening = @unresumed is not none or check_and_open.running

// This is a page ahead of `progress` from when the page is won until it's turned.
var latest = @progress

// The save forgets an attempt once it has won, but it stays on show until the page is turned.
var winning_attempt: Attempt? = none

// This follows the save, so that a hint or a spoiled dinner in any tab counts in all of them.
pub live attempt = @winning_attempt else places.saved.attempt_at(@progress)

// Counts the pages that have been laid out, so that each one gets a fresh desk.
pub var sitting = 0

fn last_opened() -> Book {
  if places.saved.open_edition() is some(number) { return print_edition(number) }
  books.first_where(book => book.id == places.saved.open_book) else books[0]
}

fn show(take next: Progress) {
  @latest = next
  @progress = next
  @winning_attempt = none
  @sitting += 1
}

// Another tab may have played on in this book, or started it again.
pub fn catch_up() {
  theirs = places.saved.progress_in(@latest.book)
  if theirs.lines != @latest.lines { show(theirs) }
}

pub fn close_if_removed() {
  if shelving.is_removed(@progress.book.id) { show(places.saved.progress_in(books[0])) }
}

pub fn is_open(id: Str) -> Bool { id == @progress.book.id }

pub fn record(play: Play) {
  // A tab that hasn't heard that its book was removed mustn't save a place in it again.
  id = copy @progress.book.id
  shelving.sync_for(id)
  if is_open(id) { places.record(copy @progress, play) }
}

pub fn win(words: [Word]) {
  id = copy @progress.book.id
  shelving.sync_for(id)
  if not is_open(id) { return }
  served_at = @sitting

  // If there's a save that this tab hasn't heard of, it has to catch up before it moves on.
  places.read_again()
  if not @latest.turn(Line { words, has_star: @attempt.can_earn_star() }) { return }
  @winning_attempt = @attempt
  places.keep(copy @latest)

  // If catching up cleared the desk, there's no dinner left to watch.
  if @sitting != served_at { show(@latest) }
}

pub fn turn_page() {
  show(@latest)
  Window.focus("folio")
}

// The player has chosen the book with this id, so a linked one isn't waited for any longer.
fn give_up_link_for(id: Str) {
  dropped = copy @linked.value else return
  @linked.set(none)
  if dropped.book_id() == id or shelving.books.has(dropped.book_id()) { return }
  notice = "“{dropped.trimmed_title()}” wasn't put on your shelf. To get it, open its link again."
  notices.warn(notice)
}

pub fn open(book: Book) {
  give_up_link_for(book.id)
  check_and_open.stop()
  @unresumed = none
  places.set_open_book(book.id)
  if book.id != @progress.book.id { show(places.saved.progress_in(book)) }
}

type Source = last_visit | the_shelf | link

task begin_visit {
  // The book that was last open may be one that's taken back.
  shelving.take_back_books()
  @unresumed = shelving.books.get(places.saved.open_book)
  if @linked.value is some(written) { check_and_open(written, :link) } else { resume_last_visit() }
}

fn resume_last_visit() {
  if @unresumed is some(written) { check_and_open(written, :last_visit) }
}

pub fn open_private(written: Manuscript) {
  give_up_link_for(written.book_id())
  check_and_open(written, :the_shelf)
}

// Shelves a manuscript whose pages have all been judged sound, if it's new, and opens it.
pub fn publish(written: Manuscript) {
  shelving.add(written)
  open_private(written)
}

// A link may hold anything, so its book isn't shelved until it has been checked.
pub fn open_linked(written: Manuscript) {
  give_up_link_for(written.book_id())
  @linked.set(copy written)
  check_and_open(written, :link)
}

// The check can take seconds, so it's done in a worker. The player may choose another book
// meanwhile.
action check_and_open(written: Manuscript, source: Source) {
  restart if running

  checked = if written.book_id() == @progress.book.id {
    some(@progress.book)
  } else {
    await worker.run(() => written.checked_book()) else written.checked_book()
  }

  if source == :last_visit { @unresumed = none }
  if source == :link { @linked.set(none) }
  book = checked else {
    notices.error("That book breaks the rules, so it can't be opened.")
    return resume_last_visit()
  }

  if source == :link { shelving.add(written) }

  // It may have been removed while it was being checked.
  if shelving.is_removed(book.id) { return resume_last_visit() }
  if source == :last_visit { return show(places.saved.progress_in(book)) }
  open(book)
  Window.focus("folio")
}

pub fn remove(id: Text) {
  was_open = id == (@unresumed?.book_id() else @progress.book.id)
  shelving.remove(id)
  places.discard(id)
  if was_open { open(books[0]) }
}

// After the last of the library's books, a back number or a private book comes the newest edition.
// After that the press prints another.
pub fn open_next() {
  finished = copy @progress.book
  if books.find_where(book => book.id == finished.id) is some(at) {
    open(books.get(at + 1) else @edition)
  } else {
    places.move_on_from(finished)
    open(@edition)
  }

  Window.focus("folio")
}

// Another book may have opened while the player was being asked, so this says which one they meant.
pub fn start_again(id: Text) {
  shelving.sync_for(id)
  if not is_open(id) { return }
  book = copy @progress.book
  places.rub_out(book)
  show(Progress(book))
  Window.focus("folio")
}
