// The course of a dinner, as the player sees it.
import ./rules/words { Word }
import ./rules/worm { eats }

// `crawling` and `tasting` have the position of the word that the worm is visiting.
pub type Phase = arranging | crawling(Int) | tasting(Int) | dined

// The worm visits each word that could be an adjective, from left to right.
fn stops(words: [Word]) -> List<Int> {
  var found = List<Int>()
  for at, word in words {
    if word.can_be(:adjective) { found.push(at) }
  }

  found
}

pub fn Phase.next(self, words: [Word]) -> Phase {
  passed = match self {
    :arranging => -1
    :crawling(at) => return :tasting(at)
    :tasting(at) => at
    :dined => return :dined
  }

  if stops(words).first_where(at => at > passed) is some(at) { :crawling(at) } else { :dined }
}

// How long a phase lasts, unless it waits for the player. The style sheets' animations match these.
pub fn Phase.pause(self) -> Duration? {
  match self {
    :crawling(_) => 500ms
    :tasting(_) => 1200ms
    :arranging | :dined => none
  }
}

// The words that the worm has bitten into so far.
pub fn Phase.eaten(self, words: [Word]) -> List<Word> {
  reached = match self {
    :arranging => 0
    :crawling(at) => at
    :tasting(at) => at + 1
    :dined => words.size
  }

  stops(words).filter(at => at < reached and eats(words, at)).map(at => words[at])
}

pub type Cue = munch | sniff | cheer | sigh

// The sound that a phase begins with.
pub fn Phase.cue(self, words: [Word], is_won: Bool) -> Cue? {
  match self {
    :tasting(at) => if eats(words, at) { :munch } else { :sniff }
    :dined => if is_won { :cheer } else { :sigh }
    :arranging | :crawling(_) => none
  }
}
