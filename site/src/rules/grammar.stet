// The grammar. It reads from left to right, and `step` says which job the next word may take.
// A reading is a job for each word, by which those steps get to the end of a sentence.
import ./lists { each_after }
import ./words { Job, Pattern, Word }

pub type Reading = List<Job>

// Where a noun phrase stands. One that's beside the subject, as in THE LIGHT near stars FALLS,
// remembers the subject's number, since the verb still has to agree with that.
pub type Slot = subject | beside_subject(is_plural: Bool) | predicate

pub type Stage =
  | before_phrase(Slot)
  | in_phrase(slot: Slot, has_determiner: Bool)
  | after_subject(is_plural: Bool)
  | before_verb(is_plural: Bool)
  | after_verb(Pattern)
  | after_description
  | complete

pub const start: Stage = :before_phrase(:subject)

// `after_description` relies on this, since it lets the adjective in TURNS GOLD begin an object.
claim every pattern: Pattern {
  if pattern.links { pattern.takes_object }
}

// Returns the stage that follows, or none if this word can't do this job here.
pub fn step(stage: Stage, word: Word, job: Job) -> Stage? {
  if not word.can_be(job) { return none }

  match (stage, job) {
    (:before_phrase(slot), _) => begin_phrase(slot, word, job)
    (:in_phrase(slot, has_determiner), _) => continue_phrase(slot, has_determiner, word, job)
    (:after_subject(is_plural), :preposition) => :before_phrase(:beside_subject(is_plural))
    (:after_subject(is_plural), :adverb) => :before_verb(is_plural)
    (:after_subject(is_plural) | :before_verb(is_plural), :verb) => take_verb(is_plural, word)
    (:after_verb(pattern), _) => follow_verb(pattern, word, job)
    (:after_description, :adjective | :noun) => continue_phrase(:predicate, false, word, job)
    (:after_description | :complete, _) => trail(job)
    else => none
  }
}

pub fn Stage.can_end(self) -> Bool {
  match self {
    :after_verb(pattern) => pattern.stands_alone
    :after_description | :complete => true
    else => false
  }
}

fn begin_phrase(slot: Slot, word: Word, job: Job) -> Stage? {
  if job == :determiner { return :in_phrase(slot, true) }
  continue_phrase(slot, false, word, job)
}

fn continue_phrase(slot: Slot, has_determiner: Bool, word: Word, job: Job) -> Stage? {
  if job == :adjective { return :in_phrase(slot, has_determiner) }
  noun = try word.noun
  if job != :noun or (noun.needs_determiner and not has_determiner) { return none }

  match slot {
    :subject => :after_subject(noun.is_plural)
    :beside_subject(is_plural) => :after_subject(is_plural)
    :predicate => :complete
  }
}

fn take_verb(subject_is_plural: Bool, word: Word) -> Stage? {
  verb = try word.verb
  agrees = verb.form == :past or (verb.form == :plural) == subject_is_plural
  if agrees { :after_verb(verb.pattern) } else { none }
}

fn follow_verb(pattern: Pattern, word: Word, job: Job) -> Stage? {
  match job {
    :adverb | :preposition if pattern.stands_alone => trail(job)
    :adjective if pattern.links => :after_description
    else => if pattern.takes_object { begin_phrase(:predicate, word, job) } else { none }
  }
}

// Adverbs and prepositional phrases may trail after a sentence that's already whole.
fn trail(job: Job) -> Stage? {
  match job {
    :adverb => :complete
    :preposition => :before_phrase(:predicate)
    else => none
  }
}

pub spec fn reads_from(stage: Stage, words: [Word], jobs: [Job]) -> Bool {
  claim if result { jobs.size == words.size }
  claim if result {
    every at in 0..words.size { words[at].can_be(jobs[at]) }
  }

  if words.is_empty() { return jobs.is_empty() and stage.can_end() }
  if jobs.is_empty() { return false }
  next = step(stage, words[0], jobs[0]) else return false
  reads_from(next, words[1..], jobs[1..])
}

pub spec fn is_reading(words: [Word], jobs: [Job]) -> Bool { reads_from(start, words, jobs) }

// Finds every valid reading, once each, and nothing else. There are none if the words aren't a
// sentence.
pub fn readings(words: [Word]) -> List<Reading> {
  claim every jobs: Reading { result.has(jobs) == is_reading(words, jobs) }
  claim result.is_empty() == not (any jobs: Reading { is_reading(words, jobs) })

  // The player is told how many there are.
  claim result.all_distinct(jobs => jobs)

  readings_from(start, words)
}

fn readings_from(stage: Stage, words: [Word]) -> List<Reading> {
  claim every jobs: Reading { result.has(jobs) == reads_from(stage, words, jobs) }
  claim result.all_distinct(jobs => jobs)

  var found = List<Reading>()
  if words.is_empty() {
    if stage.can_end() { found.push([]) }
    return found
  }

  for at, job in Job.all {
    invariant every jobs: Reading {
      found.has(jobs) == (reads_from(stage, words, jobs) and Job.all[..at].has(jobs[0]))
    }

    invariant found.all_distinct(jobs => jobs)

    next = step(stage, words[0], job) else continue
    found.append(each_after(job, readings_from(next, words[1..])))
  }

  found
}
