// A book, and the player's way through it. What survives each page is carried onto the next.
import ./page { Goal, Page, uses_each_once }
import ./words { Word }
import ./worm { survivors }

// A page as its author wrote it. Which words reach it depends on the player, so its goal and its
// answer may name a word that isn't there.
pub data Draft { fresh: List<Word>, goal: Goal, answer: List<Word>, note: Text, nudge: Text }

pub data Book { id: Text, title: Text, drafts: List<Draft> }

// Returns none if the draft's answer doesn't work with these words.
pub fn Draft.lay_out(self, carried: [Word]) -> Page? {
  claim if result is some(page) { page.tiles == carried + @fresh and @sets_goal_of(page) }

  tiles = carried + @fresh
  goal = Goal { to_save: among(@goal.to_save, tiles), to_lose: among(@goal.to_lose, tiles) }
  Page.of(tiles, goal, among(@answer, tiles))
}

// The page asks for every word of the draft's goal that's among its tiles, and for no other.
pub spec fn Draft.sets_goal_of(self, page: Page) -> Bool {
  every word: Word {
    page.goal.to_save.has(word) == (@goal.to_save.has(word) and page.tiles.has(word))
      and page.goal.to_lose.has(word) == (@goal.to_lose.has(word) and page.tiles.has(word))
  }
}

fn among(words: [Word], tiles: [Word]) -> List<Word> { words.filter(word => tiles.has(word)) }

// The sentence that won a page. It has a star if it took no hint and no spoiled dinner.
pub data Line { words: List<Word>, has_star: Bool }

pub type Progress {
  pub readonly book: Book,
  pub readonly lines: List<Line>,
  pub readonly page: Page?,
}
  // There's a page to play until the book is finished.
  claim @lines.size <= @book.drafts.size and (@page is none) == (@lines.size == @book.drafts.size)
  // Its tiles are whatever survived the last page, and then its own new words.
  claim if @page is some(page) {
    page.tiles == carried(@lines) + @book.drafts[@lines.size].fresh
  }
  // Its goal is the author's, for the words that are there.
  claim if @page is some(page) { @book.drafts[@lines.size].sets_goal_of(page) }
  claim every method { @book == old @book }

pub fn carried(lines: [Line]) -> List<Word> {
  claim if lines.last() is some(line) { result == survivors(line.words) } else { result == [] }

  if lines.last() is some(line) { survivors(line.words) } else { [] }
}

pub fn Progress.new(take book: Book) -> Progress {
  claim result.book == book and result.lines.is_empty()

  Progress { page: page_after(book, []), lines: [], book }
}

fn page_after(book: Book, lines: [Line]) -> Page? {
  draft = try book.drafts.get(lines.size)
  draft.lay_out(carried(lines)) else panic("a page of this book has no answer")
}

// Goes on to the next page, if the line wins this one.
pub fn Progress.turn(edit self, line: Line) -> Bool {
  claim result
    == (old @page is some(page)
      and is_permutation(line.words, page.tiles)
      and page.goal.is_met_by(line.words))
  claim if result { @lines == old @lines + [line] } else { identical(self, old self) }

  // These are the harms: the page turns though a word that the author wanted saved is left behind,
  // or one that they wanted lost comes along.
  claim if result and old @page is some(page) {
    wanted = @book.drafts[old @lines.size].goal
    every word in page.tiles {
      (if wanted.to_save.has(word) { carried(@lines).has(word) })
        and (if wanted.to_lose.has(word) { not carried(@lines).has(word) })
    }
  }

  page = @page else return false
  if not uses_each_once(line.words, page.tiles) { return false }
  if not page.goal.is_met_by(line.words) { return false }
  lines = @lines + [line]
  @page = page_after(@book, lines)
  @lines = lines
  true
}

// Plays saved lines again, and stops at the first that doesn't win its page.
pub fn resume(take book: Book, lines: [Line]) -> Progress {
  claim result.book == book and result.lines.is_prefix_of(lines)
  claim if lines.get(result.lines.size) is some(line) and result.page is some(page) {
    not (is_permutation(line.words, page.tiles) and page.goal.is_met_by(line.words))
  }

  var progress = Progress(book)
  spec opened = progress.book
  for at, line in lines {
    invariant progress.book == opened and progress.lines == lines[..at]

    if not progress.turn(line) { break }
  }

  progress
}

pub fn Progress.stars(self) -> Int { @lines.count(line => line.has_star) }

// How many words the worm has had from this book.
pub fn Progress.meals(self) -> Int {
  @lines.sum(line => line.words.size - survivors(line.words).size)
}
