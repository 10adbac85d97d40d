// The course of a dinner, as the player sees it.
import ./rules/words { Word }
import ./rules/worm { eats, is_surely_adjective, survivors }

// `crawling` and `tasting` have the position of the word that the worm is visiting.
pub type Phase = arranging | crawling(Int) | tasting(Int) | dined

// The worm visits each word that could be an adjective, from left to right.
fn stops(words: [Word]) -> List<Int> {
  claim result == range_list(0, words.size).filter(at => words[at].can_be(:adjective))

  var found = List<Int>()
  for at, word in words {
    if word.can_be(:adjective) { found.push(at) }
  }

  found
}

pub fn Phase.next(self, words: [Word]) -> Phase {
  // The worm never goes back, and it stops to taste each word that it eats.
  claim every at in 0..words.size {
    (if @has_reached(at) { result.has_reached(at) })
      and (if result.has_reached(at) and not @has_reached(at) and is_surely_adjective(words, at) {
        result == :tasting(at)
      })
  }

  passed = match self {
    :arranging => -1
    :crawling(at) => return :tasting(at)
    :tasting(at) => at
    :dined => return :dined
  }

  if stops(words).first_where(at => at > passed) is some(at) { :crawling(at) } else { :dined }
}

// How long a phase lasts, unless it waits for the player. The style sheets' animations match these.
pub fn Phase.pause(self) -> Duration? {
  match self {
    :crawling(_) => 500ms
    :tasting(_) => 1200ms
    :arranging | :dined => none
  }
}

// Whether the worm has tasted the word at this position, or gone by it.
spec fn Phase.has_reached(self, at: Int) -> Bool {
  match self {
    :arranging => false
    :crawling(target) => at < target
    :tasting(target) => at <= target
    :dined => true
  }
}

// The words that the worm has bitten into so far.
pub fn Phase.eaten(self, words: [Word]) -> List<Word> {
  claim result
    == range_list(0, words.size)
      .filter(at => @has_reached(at) and is_surely_adjective(words, at))
      .map(at => words[at])

  // A survivor is never seen to be eaten, and by the end of dinner every other word has been.
  claim if words.all_distinct(word => word) {
    every word in result { not survivors(words).has(word) }
  }

  claim if self == :dined {
    every word in words { result.has(word) or survivors(words).has(word) }
  }

  reached = match self {
    :arranging => 0
    :crawling(at) => at
    :tasting(at) => at + 1
    :dined => words.size
  }

  var bitten = List<Word>()
  for at, word in words {
    if at < reached and word.can_be(:adjective) and eats(words, at) { bitten.push(word) }
  }

  bitten
}

pub type Cue = munch | sniff | cheer | sigh

// The sound that a phase begins with.
pub fn Phase.cue(self, words: [Word], is_won: Bool) -> Cue? {
  match self {
    :tasting(at) => if eats(words, at) { :munch } else { :sniff }
    :dined => if is_won { :cheer } else { :sigh }
    :arranging | :crawling(_) => none
  }
}
