// Which book opens. A written book or an edition opens at once. A private book is checked first,
// and meanwhile the player may choose another.
import router
import storage
import worker
import ./game
import ./notices
import ./places
import ./rules/book { Book }
import ./rules/library { books }
import ./rules/link { is_link, manuscript_in }
import ./rules/manuscript { Manuscript }
import ./shelving

type Source = last_visit | shelf | link

// A private book that's on its way.
data Arrival { source: Source, written: Manuscript }

// The first is being checked. The last visit's book may wait behind it, in case that doesn't open.
var arrivals = from_last_visit()

pub live is_checking = not @arrivals.is_empty()

fn from_last_visit() -> List<Arrival> {
  written = shelving.books.get(places.saved.open_book) else return []
  [Arrival { source: :last_visit, written }]
}

fn arriving_from(source: Source) -> Manuscript? {
  @arrivals.first_where(arrival => arrival.source == source)?.written
}

task begin_visit {
  // The book that was last open may be one that's taken back.
  shelving.take_back_books()
  @arrivals = from_last_visit()
  if @kept_link.value is some(written) { @arrivals.insert(0, Arrival { source: :link, written }) }
  check_arrivals()
}

pub fn open(book: Book) {
  give_up_link_for(book.id)
  check_arrivals.stop()
  @arrivals = []
  places.set_open_book(book.id)
  if not game.is_open(book.id) { game.show_place_in(book) }
}

pub fn open_private(written: Manuscript) { send_for(Arrival { source: :shelf, written }) }

// After the last of the library's books, a back number or a private book comes the newest edition.
// After that the press prints another.
pub fn open_next() {
  finished = copy game.progress.book
  if books.find_where(book => book.id == finished.id) is some(at) {
    open(books.get(at + 1) else places.newest_edition)
  } else {
    places.move_on_from(finished)
    open(places.newest_edition)
  }

  Window.focus("folio")
}

// Removing the open book opens the first one. The last visit's counts as open while it's on its
// way.
pub fn remove(id: Text) {
  was_open = id == (arriving_from(:last_visit)?.book_id() else game.progress.book.id)
  shelving.remove(id)
  places.discard(id)
  if was_open { open(books[0]) }
}

// This takes the place of any other book that the player was waiting for.
fn send_for(arrival: Arrival) {
  give_up_link_for(arrival.written.book_id())
  @arrivals = [arrival] + @arrivals.filter(other => other.source == :last_visit)
  if arrival.source == :link { @kept_link.set(copy arrival.written) }
  check_arrivals()
}

// A check can take seconds, so it's done in a worker, and the open book isn't checked again.
action check_arrivals() {
  restart if running

  while not @arrivals.is_empty() {
    Arrival { source, written } = copy @arrivals[0]
    checked = if game.is_open(written.book_id()) {
      some(game.progress.book)
    } else {
      await worker.run(() => written.checked_book()) else written.checked_book()
    }

    _ = @arrivals.remove(0)
    match source {
      :last_visit => arrive_from_last_visit(checked)
      :shelf => arrive_from_shelf(checked)
      :link => arrive_by_link(written, checked)
    }
  }
}

// The player hasn't chosen anything, so nothing is saved and the focus stays where it is.
fn arrive_from_last_visit(checked: Book?) {
  book = checked else return refuse()
  if not shelving.is_removed(book.id) { game.show_place_in(book) }
}

fn arrive_from_shelf(checked: Book?) {
  book = checked else return refuse()
  if shelving.is_removed(book.id) { return }
  open(book)
  Window.focus("folio")
}

// A link may hold anything, so its book isn't shelved until it has passed the check.
fn arrive_by_link(written: Manuscript, checked: Book?) {
  @kept_link.set(none)
  book = checked else return refuse()
  shelving.add_linked(written)
  open(book)
  Window.focus("folio")
}

fn refuse() {
  notices.error("That book breaks the rules, so it can't be opened.")
}

// The tab's copy of a linked book that's on its way, from which a reload goes on to open it.
live kept_link =
  storage.slot<Manuscript?>("adjective-eater-link", none, area: :session, shows_notice: false)

pub live has_link = is_link(router.fragment())

pub fn follow_link() {
  if manuscript_in(router.fragment()) is some(written) {
    send_for(Arrival { source: :link, written })
  } else {
    notices.error("That link is cut short or damaged, so there's no book in it. Ask for it again.")
  }

  // The link is taken out of the address, so that a reload doesn't follow it again. That waits if
  // the address is all that would bring its book through a reload.
  await until @kept_link.value is none or not @kept_link.has_failed
  router.replace(Href.on_this_site(router.url.cut('#').0) else "/")
}

// The player has chosen the book with this id, so a linked one isn't waited for any longer.
fn give_up_link_for(id: Str) {
  dropped = arriving_from(:link) else return
  @kept_link.set(none)
  if dropped.book_id() == id or shelving.books.has(dropped.book_id()) { return }
  title = dropped.trimmed_title()
  notices.warn("“{title}” wasn't put on your shelf. To get it, open its link again.")
}
