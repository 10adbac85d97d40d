// Finds the sentences that some tiles can make.
import ./grammar { Reading, Stage, is_reading, reads_from, start, step }
import ./lists { each_after }
import ./words { Job, Word }

pub fn sentences(tiles: [Word]) -> List<List<Word>> {
  claim every words: List<Word> {
    result.has(words)
      == (is_permutation(words, tiles) and (any jobs: Reading { is_reading(words, jobs) }))
  }

  // An author is told how many of them win.
  claim if tiles.all_distinct(word => word) { result.all_distinct(words => words) }

  endings([start], tiles)
}

// These words finish a sentence that's at one of these stages.
spec fn can_follow(stages: [Stage], words: [Word]) -> Bool {
  any stage in stages {
    any jobs: Reading { reads_from(stage, words, jobs) }
  }
}

// `stages` are all the places that the grammar could be after some opening. Most openings have
// none, which saves trying the rest of the tiles in every order.
fn endings(stages: [Stage], rest: [Word]) -> List<List<Word>> {
  claim every words: List<Word> {
    result.has(words) == (is_permutation(words, rest) and can_follow(stages, words))
  }

  claim if rest.all_distinct(word => word) { result.all_distinct(words => words) }

  var found = List<List<Word>>()
  if rest.is_empty() {
    if stages.any(stage => stage.can_end()) { found.push([]) }
    return found
  }

  for at, word in rest {
    invariant every words: List<Word> {
      found.has(words)
        == (is_permutation(words, rest) and can_follow(stages, words) and rest[..at].has(words[0]))
    }

    invariant if rest.all_distinct(it => it) { found.all_distinct(words => words) }

    next = stages_after(stages, word)
    if next.is_empty() { continue }
    others = rest[..at] + rest[at + 1..]
    prove every words: List<Word> {
      if words.first() == word {
        is_permutation(words, rest) == is_permutation(words[1..], others)
      }
    }

    found.append(each_after(word, endings(next, others)))
  }

  found
}

fn stages_after(stages: [Stage], word: Word) -> List<Stage> {
  claim every words: List<Word> {
    if words.first() == word { can_follow(result, words[1..]) == can_follow(stages, words) }
  }

  next = stages.flat_map(stage => Job.all.filter_map(job => step(stage, word, job)))
  prove every reached: Stage {
    next.has(reached) == any stage in stages {
      any job: Job { step(stage, word, job) == reached }
    }
  }

  prove every words: List<Word> {
    if words.first() == word and can_follow(next, words[1..]) { can_follow(stages, words) }
  } by {
    prove every stage in stages {
      every job: Job {
        every jobs: Reading {
          if step(stage, word, job) is some(reached) and reads_from(reached, words[1..], jobs) {
            reads_from(stage, words, [job] + jobs)
          }
        }
      }
    }
  }

  next
}
