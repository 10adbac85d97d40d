// Why some words aren't a sentence.
import ./grammar { Stage, start, step }
import ./words { Job, Word }

pub type Problem = unfinished | disagrees | lacks_determiner | out_of_place

// `read` has the jobs of the longest opening that makes sense. The problem is with the word after
// that, where the grammar would have taken any of the `expected` jobs.
pub data Snag { read: List<Job>, problem: Problem, expected: List<Job> }

// One way to read the words so far, and where it leaves the grammar.
data PartialReading { jobs: List<Job>, stage: Stage }

// Returns none if the words are a sentence.
pub fn find_snag(words: [Word]) -> Snag? {
  var partials: List<PartialReading> = [PartialReading { jobs: [], stage: start }]
  for word in words {
    further = partials.flat_map(partial => partial.continued(word))
    if further.is_empty() { return stuck_at(word, partials) }
    partials = further
  }

  if partials.any(partial => partial.stage.can_end()) { return none }
  likeliest(partials).snag(:unfinished)
}

fn PartialReading.continued(self, word: Word) -> List<PartialReading> {
  Job.all.filter_map(job => PartialReading {
    jobs: @jobs + [job],
    stage: try step(@stage, word, job),
  })
}

// Any run of adjectives makes sense so far, so the one with the fewest has understood the most.
fn likeliest(partials: [PartialReading]) -> PartialReading {
  partials.min_by(it => it.jobs.count(job => job == :adjective))
    else panic("no partial reading is left")
}

fn stuck_at(word: Word, partials: [PartialReading]) -> Snag {
  // MOON can only be a noun, so in AMBER MOON the player must mean AMBER as an adjective.
  awaiting_noun = partials.filter(it => word.jobs() == [:noun] and it.expected().has(:noun))
  partial = likeliest(if awaiting_noun.is_empty() { partials } else { awaiting_noun })
  expected = partial.expected()
  if expected.has(:verb) and word.can_be(:verb) { return partial.snag(:disagrees) }
  if expected.has(:noun) and word.can_be(:noun) { return partial.snag(:lacks_determiner) }
  partial.snag(:out_of_place)
}

fn PartialReading.expected(self) -> List<Job> {
  Job.all.filter(job => Word.all.any(word => step(@stage, word, job) is not none))
}

fn PartialReading.snag(self, problem: Problem) -> Snag {
  Snag { read: @jobs, problem, expected: @expected() }
}
