// Why some words aren't a sentence.
import ./grammar { Stage, start, step }
import ./words { Job, Word }

pub type Problem = unfinished | disagrees | lacks_determiner | out_of_place

// `read` has the jobs of the longest opening that makes sense. The problem is with the word after
// that, where the grammar would have taken any of the `expected` jobs.
pub data Snag { read: List<Job>, problem: Problem, expected: List<Job> }

// One way to read the words so far, and where it leaves the grammar.
data PartialReading { jobs: List<Job>, stage: Stage }

// Returns none if the words are a sentence.
pub fn find_snag(words: [Word]) -> Snag? {
  var partials: List<PartialReading> = [PartialReading { jobs: [], stage: start }]
  for word in words {
    further = partials.flat_map(partial => partial.continued(word))
    if further.is_empty() { return stuck_at(word, partials) }
    partials = further
  }

  if partials.any(partial => partial.stage.can_end()) { return none }
  likeliest(partials).snag(:unfinished)
}

fn PartialReading.continued(self, word: Word) -> List<PartialReading> {
  Job.all.filter_map(job => PartialReading {
    jobs: @jobs + [job],
    stage: try step(@stage, word, job),
  })
}

// Any run of adjectives makes sense so far, so the one with the fewest has understood the most.
fn likeliest(partials: [PartialReading]) -> PartialReading {
  partials.min_by(it => it.jobs.count(job => job == :adjective))
    else panic("no partial reading is left")
}

// The partial readings that the player may have meant, given the word that they put next. A word
// that can only be a noun has to end a noun phrase, so it picks out those that are waiting for one:
// in GOLD MOON, GOLD is an adjective. No other word picks any out. MAN may be a verb, so in GOLD
// MAN, GOLD may as well be its subject.
fn meant_before(word: Word, partials: [PartialReading]) -> List<PartialReading> {
  if word.jobs() != [:noun] { return partials }
  awaiting_noun = partials.filter(partial => partial.expected().has(:noun))
  if awaiting_noun.is_empty() { partials } else { awaiting_noun }
}

// No partial reading can take this word, so the snag is explained by the one that the player
// likeliest meant. If the word can do a job that's expected there, only its number or a missing
// determiner can be in the way.
fn stuck_at(word: Word, partials: [PartialReading]) -> Snag {
  partial = likeliest(meant_before(word, partials))
  expected = partial.expected()
  if expected.has(:verb) and word.can_be(:verb) { return partial.snag(:disagrees) }
  if expected.has(:noun) and word.can_be(:noun) { return partial.snag(:lacks_determiner) }
  partial.snag(:out_of_place)
}

fn PartialReading.expected(self) -> List<Job> {
  Job.all.filter(job => Word.all.any(word => step(@stage, word, job) is not none))
}

fn PartialReading.snag(self, problem: Problem) -> Snag {
  Snag { read: @jobs, problem, expected: @expected() }
}
