// The private books that have been bound here, or have come by a link. Their answers aren't kept,
// so each is checked when it's opened, and nothing that's saved can lead a player to a dead end.
import json { Json }
import ./rules/manuscript { Manuscript }

// These are fair copies, newest first.
pub data PrivateShelf { books: List<Manuscript> = [] }

PrivateShelf is Json

pub fn PrivateShelf.add(edit self, written: Manuscript) {
  // A book that's there already stays where it is, and no other is touched.
  spec fair = written.fair_copy()
  claim @books == if (old @books).has(fair) { old @books } else { [fair] + old @books }

  book = written.fair_copy()
  if not @books.has(book) { @books.insert(0, book) }
}

// Puts back the books of an earlier shelf, after any that have come since.
pub fn PrivateShelf.take_back(edit self, earlier: PrivateShelf) {
  claim every book: Manuscript {
    @books.has(book) == ((old @books).has(book) or earlier.books.has(book))
  }

  @books = @books.filter(book => not earlier.books.has(book)) + earlier.books
}

pub fn PrivateShelf.remove(edit self, id: Str) {
  claim @books == (old @books).filter(book => book.book_id() != id)

  @books.retain(book => book.book_id() != id)
}
