// One page of a book: its tiles, what has to become of them, and an arrangement that does it.
import json { Json }
import ./grammar { Reading, is_reading, readings }
import ./words { Word }
import ./worm { survives, survivors }

// A word in neither list may be eaten or not.
pub data Goal { to_save: List<Word>, to_lose: List<Word> }

Goal is Json

// The precious words that the worm would eat from this arrangement.
pub fn Goal.wrongly_eaten(self, words: [Word]) -> List<Word> {
  claim every word: Word {
    result.has(word) == (@to_save.has(word) and not survives(words, word))
  }

  claim result.is_empty() == (every word in @to_save { survives(words, word) })

  left = survivors(words)
  @to_save.filter(word => not left.has(word))
}

// The unwanted words that it would leave.
pub fn Goal.wrongly_spared(self, words: [Word]) -> List<Word> {
  claim every word: Word {
    result.has(word) == (@to_lose.has(word) and survives(words, word))
  }

  claim result.is_empty() == (every word in @to_lose { not survives(words, word) })

  left = survivors(words)
  @to_lose.filter(word => left.has(word))
}

pub fn Goal.is_met_by(self, words: [Word]) -> Bool {
  claim result
    == ((any jobs: Reading { is_reading(words, jobs) })
      and (every word in @to_save { survives(words, word) })
      and (every word in @to_lose { not survives(words, word) }))

  not readings(words).is_empty()
    and @wrongly_eaten(words).is_empty()
    and @wrongly_spared(words).is_empty()
}

// The same, but a mark on a word that isn't there is ignored.
pub spec fn Goal.is_won_by(self, words: [Word]) -> Bool {
  (any jobs: Reading { is_reading(words, jobs) }) and every word in words {
    (if @to_save.has(word) { survives(words, word) })
      and (if @to_lose.has(word) { not survives(words, word) })
  }
}

pub type Page {
  pub readonly tiles: List<Word>,
  pub readonly goal: Goal,
  pub readonly answer: List<Word>,
}
  // No page can exist unless some arrangement of all its tiles meets its goal.
  claim is_permutation(@answer, @tiles) and @goal.is_met_by(@answer)
  claim not @goal.to_save.is_empty() and not @goal.to_lose.is_empty()
  // Moving, dragging and the goal all name a tile by its word, so no two tiles have the same one.
  claim @tiles.all_distinct(word => word)

// Returns none if a word is on two tiles, or unless `answer` really does solve the page.
pub fn Page.of(tiles: [Word], goal: Goal, answer: [Word]) -> Page? {
  claim if result is some(page) {
    page.tiles == tiles and page.goal == goal and page.answer == answer
  }

  claim (result is not none)
    == (not goal.to_save.is_empty()
      and not goal.to_lose.is_empty()
      and tiles.all_distinct(word => word)
      and is_permutation(answer, tiles)
      and goal.is_met_by(answer))

  if goal.to_save.is_empty() or goal.to_lose.is_empty() { return none }
  if repeat_in(tiles) is not none { return none }
  if not uses_each_once(answer, tiles) or not goal.is_met_by(answer) { return none }
  Page { tiles, goal, answer }
}

pub fn uses_each_once(words: [Word], tiles: [Word]) -> Bool {
  claim result == is_permutation(words, tiles)

  (words + tiles).all(word => words.count(it => it == word) == tiles.count(it => it == word))
}

// A word that's there twice, if there is one.
pub fn repeat_in(words: [Word]) -> Word? {
  claim (result is none) == words.all_distinct(word => word)

  for at, word in words {
    if words[..at].has(word) { return word }
  }

  none
}
