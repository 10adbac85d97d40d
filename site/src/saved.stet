// What's kept in the browser. Lines are kept as text, and are played again when a book is opened,
// so nothing that's saved can put the game in a state that the rules wouldn't reach.
import json { Json }
import ./attempt { Attempt, Play }
import ./rules/book { Book, Line, Progress, resume }
import ./rules/press { edition_id, number_in_id }
import ./rules/words { parse, spell }

pub data SavedLine { sentence: Text, has_star: Bool }

pub type Edition = Int where 1 <= it <= 1_000_000

// `edition` is the number of the press's newest book. `bookmarks` has the pages that have been won
// and `attempts` the page in progress, each by its book's id.
pub data Saved {
  open_book: Text = "",
  edition: Edition = 1,
  bookmarks: Map<Text, List<SavedLine>> = Map(),
  attempts: Map<Text, Attempt> = Map(),
}

SavedLine is Json
Saved is Json

// The number of the book with this id, if it's one of the press's.
fn edition_number(id: Str) -> Edition? {
  claim every number: Edition { (result == number) == (id == "edition-{number}") }

  Edition.of(try number_in_id(id))
}

pub fn Saved.open_edition(self) -> Edition? { edition_number(@open_book) }

// The editions that the player has moved on from, newest first.
pub fn Saved.back_numbers(self) -> List<Int> {
  claim every at in 0..@edition - 1 { result.get(at) == @edition - 1 - at }
  claim not result.has(@edition)

  // No edition that has a saved place is out of reach.
  claim every number: Edition {
    if @bookmarks.has("edition-{number}") { number == @edition or result.has(number) }
  }

  // There are higher numbers only once the press has gone round from its last edition to its first.
  higher = @bookmarks.keys().filter_map(id => edition_number(id)).filter(it => it > @edition)
  lower = List.filled_by(@edition - 1, at => @edition - 1 - at)
  prove every number in 1..@edition { lower[@edition - 1 - number] == number }
  lower + higher.map(it => Int(it)).sorted_by(it => -it)
}

// Whether each page that's been won in a book has its star. Printing and checking are slow, so this
// takes the saved lines on trust, as it can while an id names the same book for good.
pub fn Saved.stars_in(self, id: Str) -> List<Bool> { @lines_in(id).map(line => line.has_star) }

fn Saved.lines_in(self, id: Str) -> List<SavedLine> { @bookmarks.get(id) else [] }

pub fn Saved.progress_in(self, book: Book) -> Progress {
  resume(book, @lines_in(book.id)
    .map(line => Line { words: parse(line.sentence) else [], has_star: line.has_star }))
}

// What's been done on the page that `progress` has reached.
pub fn Saved.attempt_at(self, progress: Progress) -> Attempt {
  // A win and a fresh start both clear the book's attempt, so the next page has its star to be had.
  claim if not @attempts.has(progress.book.id) { result.can_earn_star() }

  pages_won = progress.lines.size
  if @attempts.get(progress.book.id) is some(kept) and kept.pages_won == pages_won { return kept }
  Attempt { pages_won }
}

// Adds to the page in progress, unless the tab that asks is on some other page of the book.
pub fn Saved.record(edit self, progress: Progress, play: Play) {
  spec is_at_place = (old self).progress_in(progress.book).lines == progress.lines
  spec could_earn_star = (old self).attempt_at(progress).can_earn_star()
  claim if is_at_place {
    @attempt_at(progress).order == spell(play.order)
      and @attempt_at(progress).can_earn_star() == (could_earn_star and play.deed == :rearranged)
  } else {
    @attempts == old @attempts
  }

  // No won page is touched, and nor is any other book.
  claim @bookmarks == old @bookmarks and @edition == old @edition
  claim every other: Text {
    other == progress.book.id or @attempts.get(other) == (old @attempts).get(other)
  }

  @open_book = progress.book.id
  if @progress_in(progress.book).lines != progress.lines { return }
  var attempt = @attempt_at(progress)
  attempt.add(play)
  @attempts[progress.book.id] = attempt
}

// Adds the lines that carry on from the saved place. The tab that asks may be behind, and if
// another has gone further, or gone another way, there are none.
pub fn Saved.keep(edit self, progress: Progress) {
  // No page that's been won is lost, in this book or any other, however stale `progress` is.
  spec id = progress.book.id
  spec won = (old self).progress_in(progress.book).lines.size
  claim (old self).lines_in(id)[..won].is_prefix_of(@lines_in(id))
  claim every other, lines in old @bookmarks { other == id or @bookmarks.get(other) == lines }
  claim @edition == old @edition

  // A win that follows from the saved place gets a line.
  claim if (old self).progress_in(progress.book).lines.is_prefix_of(progress.lines) {
    @lines_in(id).size == progress.lines.size
  }

  // The page in progress is saved with a star only if no tab has lost it, and is forgotten only
  // when it's won.
  spec reached = (old self).progress_in(progress.book)
  claim if reached.lines.is_prefix_of(progress.lines) and progress.lines.get(won) is some(line) {
    @lines_in(id)[won].has_star
        == (line.has_star and (old self).attempt_at(reached).can_earn_star())
      and not @attempts.has(id)
  } else {
    @attempts == old @attempts
  }

  claim every other: Text {
    other == id or @attempts.get(other) == (old @attempts).get(other)
  }

  @open_book = progress.book.id
  place = @progress_in(progress.book)
  added = progress.lines.strip_prefix(place.lines) else return
  var lines = added.map(line => SavedLine { sentence: spell(line.words), has_star: line.has_star })
  if not lines.is_empty() {
    if not @attempt_at(place).can_earn_star() { lines[0].has_star = false }
    _ = @attempts.swap_remove(progress.book.id)
  }

  @bookmarks[progress.book.id] = @lines_in(progress.book.id)[..place.lines.size] + lines
}

// Moves the press on to its next edition, if this book is its newest and it's finished.
pub fn Saved.move_on_from(edit self, book: Book) {
  // Neither a back number nor a half-played edition makes it print another.
  claim (@edition != old @edition)
    == (book.id == "edition-{old @edition}" and (old self).progress_in(book).page is none)
  claim identical(self, Saved { ..old self, edition: @edition })

  if book.id == edition_id(@edition) and @progress_in(book).page is none {
    @edition = Edition.of(@edition + 1) else 1
  }
}

pub fn Saved.rub_out(edit self, book: Book) {
  // Every page of this book has its star to be had again, and no other book is touched.
  claim @bookmarks.get(book.id) == some([]) and not @attempts.has(book.id)
  claim @edition == old @edition
  claim every other: Text {
    other == book.id
      or (@bookmarks.get(other) == (old @bookmarks).get(other)
        and @attempts.get(other) == (old @attempts).get(other))
  }

  @open_book = book.id
  @bookmarks[book.id] = []
  _ = @attempts.swap_remove(book.id)
}

// Forgets a book that's been removed.
pub fn Saved.discard(edit self, id: Str) {
  // Nothing is left of it, and no other book is touched.
  claim not @bookmarks.has(id) and not @attempts.has(id)
  claim @open_book == if old @open_book == id { "" } else { old @open_book }
  claim @edition == old @edition
  claim every other: Text {
    other == id
      or (@bookmarks.get(other) == (old @bookmarks).get(other)
        and @attempts.get(other) == (old @attempts).get(other))
  }

  if @open_book == id { @open_book = "" }
  _ = @bookmarks.swap_remove(id)
  _ = @attempts.swap_remove(id)
}
