// What's kept in the browser. Lines are kept as text, and are played again when a book is opened,
// so nothing that's saved can put the game in a state that the rules wouldn't reach.
import json { Json }
import ./rules/book { Book, Line, Progress, resume }
import ./rules/words { parse, spell }

pub data SavedLine { sentence: Text, has_star: Bool }

pub type Edition = Int where 1 <= it <= 1_000_000

// `edition` is the number of the press's book that's on the shelf.
pub data Saved {
  open_book: Text = "",
  edition: Edition = 1,
  bookmarks: Map<Text, List<SavedLine>> = Map(),
}

SavedLine is Json
Saved is Json

fn Saved.lines_in(self, id: Str) -> List<SavedLine> { @bookmarks.get(id) else [] }

pub fn Saved.progress_in(self, book: Book) -> Progress {
  resume(book, @lines_in(book.id).map(line => Line {
    words: parse(line.sentence) else [],
    has_star: line.has_star,
  }))
}

pub fn Saved.keep(edit self, progress: Progress) {
  // No page that's been won is lost, in this book or any other, however stale `progress` is.
  spec id = progress.book.id
  spec won = (old self).progress_in(progress.book).lines.size
  claim (old self).lines_in(id)[..won].is_prefix_of(@lines_in(id))
  claim every other, lines in old @bookmarks { other == id or @bookmarks.get(other) == lines }
  claim @edition == old @edition

  @open_book = progress.book.id
  @bookmarks[progress.book.id] =
    progress.lines.map(line => SavedLine { sentence: spell(line.words), has_star: line.has_star })
}
