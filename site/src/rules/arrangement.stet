// The player's arrangement of a page's tiles.
import random
import ./page { Page, uses_each_once }
import ./words { Word }

pub type Arrangement { pub readonly page: Page, pub readonly words: List<Word> }
  // Every tile is used exactly once, whatever the player does.
  claim is_permutation(@words, @page.tiles)
  claim @words.all_distinct(word => word)
  claim every method { @page == old @page }

// The survivors arrive in the order that the player left them, which may happen to solve this page.
// If so, the tiles are turned round until it doesn't.
pub fn Arrangement.new(page: Page) -> Arrangement {
  claim result.page == page

  var arrangement = Arrangement { page, words: page.tiles }
  for word in reverse page.tiles {
    if not page.goal.is_met_by(arrangement.words) { break }
    arrangement.move(word, 0)
  }

  // A private book's page may be solved every way round. A word that comes last is eaten only after
  // a verb such as TURNS, so an unwanted one is tried there after each of the others.
  for word in page.tiles {
    if not page.goal.is_met_by(arrangement.words) { break }
    arrangement.move(word, page.tiles.size - 1)
    arrangement.move(page.goal.to_lose[0], page.tiles.size - 1)
  }

  arrangement
}

// Puts the tiles back in an order that was saved, or lays them out afresh if it isn't just those.
pub fn Arrangement.restore(page: Page, order: [Word]) -> Arrangement {
  claim result.page == page
  claim if is_permutation(order, page.tiles) { result.words == order }

  if uses_each_once(order, page.tiles) {
    Arrangement { page, words: order }
  } else {
    Arrangement(page)
  }
}

// Puts a word at a position, and keeps the others in order. Does nothing if either doesn't exist.
pub fn Arrangement.move(edit self, word: Word, to: Int) {
  claim if (old @words).find(word) is some(was_at) and 0 <= to < @words.size {
    @words[to] == word and @words.without(to) == (old @words).without(was_at)
  } else {
    @words == old @words
  }

  // Whatever is before both the word and its new place stays where it is.
  claim every at in 0..min(to, (old @words).find(word) else 0) {
    @words.get(at) == (old @words).get(at)
  }

  from = @words.find(word) else return
  if not (0 <= to < @words.size) { return }
  var words = @words
  words.insert(to, words.remove(from))
  @words = words
}

// Puts right the first word that differs from the page's answer, and returns how many of the
// opening words now agree with it.
pub fn Arrangement.follow_answer(edit self) -> Int {
  claim 0 <= result <= @words.size and @words[..result] == @page.answer[..result]

  // A hint costs the star, so it always helps.
  claim result == @words.size or result > (old self).agreement()

  at = @agreement()
  word = @page.answer.get(at) else return at
  @move(word, at)
  @agreement()
}

fn Arrangement.agreement(self) -> Int {
  claim 0 <= result <= @words.size and @words[..result] == @page.answer[..result]
  claim result == @words.size or @words[result] != @page.answer[result]

  for at, word in @words {
    if word != @page.answer[at] { return at }
  }

  @words.size
}

pub fn Arrangement.shuffle(edit self, seed: Int) {
  var dice = random.new(seed)
  before = copy @words

  // A shuffle that changed nothing would look like a broken button, so it's tried again.
  for _ in 0..10 {
    for at, word in before { @move(word, dice.below(at + 1)) }
    if @words != before { return }
  }
}
