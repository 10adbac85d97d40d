// A book, and the player's way through it. What survives each page is carried onto the next.
import ./draft { Draft, can_be_finished, every_route_works }
import ./page { Page, uses_each_once }
import ./words { Word }
import ./worm { survives, survivors }

// A book that comes with its answers, and hasn't been checked yet.
pub data UncheckedBook { id: Text, title: Text, drafts: List<Draft> }

pub type Book { pub readonly id: Text, pub readonly title: Text, pub readonly drafts: List<Draft> }
  // Every page can be won, whichever winning sentences came before it.
  claim not @drafts.is_empty() and can_be_finished(@drafts, [])

pub fn Book.new(take id: Text, take title: Text, take drafts: List<Draft>) -> Book {
  proved require not drafts.is_empty() and can_be_finished(drafts, [])
  claim result.id == id and result.title == title and result.drafts == drafts

  Book { id, title, drafts }
}

// Returns none if there are no pages, or if some win might lead to a page that has no answer.
pub fn UncheckedBook.checked_book(self) -> Book? {
  claim if result is some(book) {
    book.id == @id and book.title == @title and book.drafts == @drafts
  }

  if @drafts.is_empty() or not every_route_works(@drafts, []) { return none }
  Book(@id, @title, @drafts)
}

// The sentence that won a page. It has a star if it took no hint and no spoiled dinner.
pub data Line { words: List<Word>, has_star: Bool }

pub type Progress {
  pub readonly book: Book,
  pub readonly lines: List<Line>,
  pub readonly page: Page?,
}
  // There's a page to play until the book is finished.
  claim @lines.size <= @book.drafts.size and (@page is none) == (@lines.size == @book.drafts.size)
  // Its tiles are whatever survived the last page, and then its own new words.
  claim if @page is some(page) {
    page.tiles == carried(@lines) + @book.drafts[@lines.size].fresh
  }
  // Its goal is the author's, for the words that are there.
  claim if @page is some(page) { @book.drafts[@lines.size].sets_goal_of(page) }
  // No win leads to a dead end.
  claim can_be_finished(@book.drafts[@lines.size..], carried(@lines))
  claim every method { @book == old @book }

pub fn carried(lines: [Line]) -> List<Word> {
  claim if lines.last() is some(line) { result == survivors(line.words) } else { result == [] }

  if lines.last() is some(line) { survivors(line.words) } else { [] }
}

pub fn Progress.new(take book: Book) -> Progress {
  claim result.book == book and result.lines.is_empty()

  Progress { page: page_after(book, []), lines: [], book }
}

fn page_after(book: Book, lines: [Line]) -> Page? {
  proved require lines.size <= book.drafts.size
  proved require can_be_finished(book.drafts[lines.size..], carried(lines))
  claim (result is none) == (lines.size == book.drafts.size)

  draft = try book.drafts.get(lines.size)
  draft.lay_out(carried(lines))
}

// Goes on to the next page, if the line wins this one.
pub fn Progress.turn(edit self, line: Line) -> Bool {
  claim never panics except ["deep recursion"]
  claim result
    == (old @page is some(page)
      and is_permutation(line.words, page.tiles)
      and page.goal.is_met_by(line.words))
  claim if result { @lines == old @lines + [line] } else { identical(self, old self) }

  // These are the harms: the page turns though a word that the author wanted saved is left behind,
  // or one that they wanted lost comes along.
  claim if result and old @page is some(page) {
    wanted = @book.drafts[old @lines.size].goal
    every word in page.tiles {
      (if wanted.to_save.has(word) { carried(@lines).has(word) })
        and (if wanted.to_lose.has(word) { not carried(@lines).has(word) })
    }
  }

  page = @page else return false
  if not uses_each_once(line.words, page.tiles) { return false }
  if not page.goal.is_met_by(line.words) { return false }
  lines = @lines + [line]
  prove @book.drafts[@lines.size].goal.is_won_by(line.words)
  prove carried(lines) == line.words.filter(word => survives(line.words, word))
  @page = page_after(@book, lines)
  @lines = lines
  true
}

// Plays saved lines again, and stops at the first that doesn't win its page.
pub fn resume(take book: Book, lines: [Line]) -> Progress {
  claim result.book == book and result.lines.is_prefix_of(lines)
  claim if lines.get(result.lines.size) is some(line) and result.page is some(page) {
    not (is_permutation(line.words, page.tiles) and page.goal.is_met_by(line.words))
  }

  var progress = Progress(book)
  spec opened = progress.book
  for at, line in lines {
    invariant progress.book == opened and progress.lines == lines[..at]

    if not progress.turn(line) { break }
  }

  progress
}

pub fn Progress.stars(self) -> Int { @lines.count(line => line.has_star) }

// How many words the worm has had from this book.
pub fn Progress.meals(self) -> Int {
  @lines.sum(line => line.words.size - survivors(line.words).size)
}
