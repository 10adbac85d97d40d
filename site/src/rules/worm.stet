// What the worm eats.
import ./grammar { Reading, is_reading, readings }
import ./words { Word }

// The brief's rule. Words that aren't a sentence have no readings, and the worm leaves them alone.
pub spec fn is_surely_adjective(words: [Word], at: Int) -> Bool {
  (any jobs: Reading { is_reading(words, jobs) }) and every jobs: Reading {
    if is_reading(words, jobs) { jobs.get(at) == :adjective }
  }
}

pub fn eats(words: [Word], at: Int) -> Bool {
  claim result == is_surely_adjective(words, at)

  // These are the harms: a word is lost though it has some other job in a reading that the player
  // can see, or though its tile doesn't list it as an adjective at all.
  claim if result {
    every jobs in readings(words) { jobs.get(at) == :adjective }
  }

  claim if result { 0 <= at < words.size and words[at].can_be(:adjective) }

  all_agree(readings(words), at)
}

fn all_agree(found: [Reading], at: Int) -> Bool {
  not found.is_empty() and found.all(jobs => jobs.get(at) == :adjective)
}

pub spec fn survives(words: [Word], word: Word) -> Bool {
  any at in 0..words.size { words[at] == word and not is_surely_adjective(words, at) }
}

// The words that are left after dinner, in their order.
pub fn survivors(words: [Word]) -> List<Word> {
  claim result == range_list(0, words.size)
    .filter(at => not is_surely_adjective(words, at))
    .map(at => words[at])
  claim every word: Word { result.has(word) == survives(words, word) }
  claim if words.all_distinct(word => word) {
    result == words.filter(word => survives(words, word))
  }

  found = readings(words)
  var left = List<Word>()
  for at, word in words {
    invariant if words.all_distinct(it => it) {
      left == words[..at].filter(it => survives(words, it))
    }

    if not all_agree(found, at) { left.push(word) }
  }

  left
}
