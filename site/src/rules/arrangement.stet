// The player's arrangement of a page's tiles.
import ./page { Page }
import ./words { Word }

pub type Arrangement { pub readonly page: Page, pub readonly words: List<Word> }
  // Every tile is used exactly once, whatever the player does.
  claim is_permutation(@words, @page.tiles)

pub fn Arrangement.new(take page: Page) -> Arrangement { Arrangement { words: page.tiles, page } }

// Puts a word at a position, and keeps the others in order. Does nothing if either doesn't exist.
pub fn Arrangement.move(edit self, word: Word, to: Int) {
  claim @page == old @page
  claim if (old @words).has(word) and 0 <= to < @words.size { @words[to] == word }

  from = @words.find(word) else return
  if not (0 <= to < @words.size) { return }
  var words = @words
  words.insert(to, words.remove(from))
  @words = words
}

// Begins the sentence with the first `count` words of the page's answer.
pub fn Arrangement.begin_with_answer(edit self, count: Int) {
  for at in 0..min(count, @page.answer.size) {
    word = @page.answer[at]
    @move(word, at)
  }
}
