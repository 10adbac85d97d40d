// Why some words aren't a sentence.
import ./grammar { Stage, start, step }
import ./words { Job, Word }

pub type Problem = unfinished | disagrees | lacks_determiner | out_of_place

// `read` has the jobs of the longest opening that makes sense. The problem is with the word after
// that, where the grammar would have taken any of the `expected` jobs.
pub data Snag { read: List<Job>, problem: Problem, expected: List<Job> }

data Attempt { jobs: List<Job>, stage: Stage }

// Returns none if the words are a sentence.
pub fn find_snag(words: [Word]) -> Snag? {
  var attempts: List<Attempt> = [Attempt { jobs: [], stage: start }]
  for word in words {
    further = attempts.flat_map(attempt => attempt.continued(word))
    if further.is_empty() { return stuck_at(word, attempts) }
    attempts = further
  }

  if attempts.any(attempt => attempt.stage.can_end()) { return none }
  likeliest(attempts).snag(:unfinished)
}

fn Attempt.continued(self, word: Word) -> List<Attempt> {
  Job.all.filter_map(job => Attempt { jobs: @jobs + [job], stage: try step(@stage, word, job) })
}

// Any run of adjectives makes sense so far, so the attempt with the fewest has understood the most.
fn likeliest(attempts: [Attempt]) -> Attempt {
  attempts.min_by(it => it.jobs.count(job => job == :adjective)) else panic("no attempt is left")
}

fn stuck_at(word: Word, attempts: [Attempt]) -> Snag {
  // MOON can only be a noun, so in AMBER MOON the player must mean AMBER as an adjective.
  awaiting_noun = attempts.filter(it => word.jobs() == [:noun] and it.expected().has(:noun))
  attempt = likeliest(if awaiting_noun.is_empty() { attempts } else { awaiting_noun })
  expected = attempt.expected()
  if expected.has(:verb) and word.can_be(:verb) { return attempt.snag(:disagrees) }
  if expected.has(:noun) and word.can_be(:noun) { return attempt.snag(:lacks_determiner) }
  attempt.snag(:out_of_place)
}

fn Attempt.expected(self) -> List<Job> {
  Job.all.filter(job => Word.all.any(word => step(@stage, word, job) is not none))
}

fn Attempt.snag(self, problem: Problem) -> Snag {
  Snag { read: @jobs, problem, expected: @expected() }
}
