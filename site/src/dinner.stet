// The course of a dinner, as the player sees it.
import ./rules/words { Word }
import ./rules/worm { eats }

// `crawling` and `tasting` have the position of the word that the worm is visiting.
pub type Phase = arranging | crawling(Int) | tasting(Int) | dined

// The worm visits each word that could be an adjective, from left to right.
pub fn stops(words: [Word]) -> List<Int> {
  var found = List<Int>()
  for at, word in words {
    if word.can_be(:adjective) { found.push(at) }
  }

  found
}

// The words that the worm has bitten into so far.
pub fn Phase.eaten(self, words: [Word]) -> List<Word> {
  reached = match self {
    :arranging => 0
    :crawling(at) => at
    :tasting(at) => at + 1
    :dined => words.size
  }

  stops(words).filter(at => at < reached and eats(words, at)).map(at => words[at])
}
