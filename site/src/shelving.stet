// The shelf of private books, as the browser keeps it. It's saved apart from the places, so that a
// move doesn't write it, and an older version's tab can't drop it.
import json
import storage
import ./game
import ./notices
import ./private_shelf { PrivateShelf }
import ./rules/manuscript { Manuscript, is_private }

live slot =
  storage.slot("adjective-eater-private", PrivateShelf {}, on.outside_change: follow_other_tab())

live damage = notices.damage_report("shelf of private books", @slot.is_unreadable)

// By their ids, newest first.
pub live books = Map.of(@slot.value.books, book => (book.book_id(), book))

pub fn is_removed(id: Str) -> Bool { is_private(id) and not @books.has(id) }

// Bind doesn't wait for the book to be checked, so it has to prove that it would pass.
pub fn add_bound(written: Manuscript) {
  proved require written.binds()

  @slot.change(it => it.add(written))
}

// This is for a linked book that has just passed its check.
pub fn add_linked(written: Manuscript) { @slot.change(it => it.add(written)) }

pub fn remove(id: Text) { @slot.change(it => it.remove(id)) }

// Comes before a place is saved in this book. A place is no use without its book, so a shelf that
// couldn't be saved is tried again. If this finds that the open book was removed, that closes.
pub fn sync_for(id: Str) {
  if not is_private(id) { return }
  if @slot.has_failed {
    @slot.change(_ => {})
  } else {
    @slot.read_again()
  }
}

fn follow_other_tab() {
  take_back_books()
  game.close_if_removed()
}

// A tab that's still running an older version can't read a shelf with a word that it doesn't know.
// If it saves over one, the slot keeps that text under this key.
const unread_key = "adjective-eater-private.unread"

pub fn take_back_books() {
  text = Storage.get(:local, unread_key) else return
  earlier = json.try_decode<PrivateShelf>(text) else return
  if @slot.is_unreadable { return }
  @slot.change(it => it.take_back(earlier))
  if not @slot.has_failed { _ = Storage.set(:local, unread_key, none) }
}
