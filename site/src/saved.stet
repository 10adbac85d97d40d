// What's kept in the browser. Lines are kept as text, and are played again when a book is opened,
// so nothing that's saved can put the game in a state that the rules wouldn't reach.
import json { Json }
import ./rules/book { Book, Line, Progress, resume }
import ./rules/words { parse, spell }

pub data SavedLine { sentence: Text, has_star: Bool }

pub type Edition = Int where 1 <= it <= 1_000_000

// `edition` is the number of the press's book that's on the shelf.
pub data Saved {
  open_book: Text = "",
  edition: Edition = 1,
  bookmarks: Map<Text, List<SavedLine>> = Map(),
}

SavedLine is Json
Saved is Json

// The number of the open book, if it's one of the press's.
pub fn Saved.open_edition(self) -> Edition? {
  Edition.of(try @open_book.strip_prefix("edition-")?.to_int())
}

fn Saved.lines_in(self, id: Str) -> List<SavedLine> { @bookmarks.get(id) else [] }

pub fn Saved.progress_in(self, book: Book) -> Progress {
  resume(book, @lines_in(book.id)
    .map(line => Line { words: parse(line.sentence) else [], has_star: line.has_star }))
}

// Adds the lines that carry on from the saved place. The tab that asks may be behind, and if
// another has gone further, or gone another way, there are none.
pub fn Saved.keep(edit self, progress: Progress) {
  // No page that's been won is lost, in this book or any other, however stale `progress` is.
  spec id = progress.book.id
  spec won = (old self).progress_in(progress.book).lines.size
  claim (old self).lines_in(id)[..won].is_prefix_of(@lines_in(id))
  claim every other, lines in old @bookmarks { other == id or @bookmarks.get(other) == lines }
  claim @edition == old @edition

  // A win that follows from the saved place gets a line.
  claim if (old self).progress_in(progress.book).lines.is_prefix_of(progress.lines) {
    @lines_in(id).size == progress.lines.size
  }

  @open_book = progress.book.id
  place = @progress_in(progress.book).lines
  added = progress.lines.strip_prefix(place) else return
  @bookmarks[progress.book.id] = @lines_in(progress.book.id)[..place.size]
    + added.map(line => SavedLine { sentence: spell(line.words), has_star: line.has_star })
}

// Puts the next edition on the shelf, if this book is the one that's there and it's finished.
pub fn Saved.move_on_from(edit self, book: Book) {
  // An edition can't be opened once it's left the shelf, so it never leaves half played.
  claim (@edition != old @edition)
    == (book.id == "edition-{old @edition}" and (old self).progress_in(book).page is none)
  claim identical(self, Saved { ..old self, edition: @edition })

  if book.id == "edition-{@edition}" and @progress_in(book).page is none {
    @edition = Edition.of(@edition + 1) else 1
  }
}

pub fn Saved.rub_out(edit self, book: Book) {
  @open_book = book.id
  @bookmarks[book.id] = []
}
