// A slow, plain model of the grammar and the worm. It splits a sentence into phrases in every
// possible way, as a textbook would, and shares only the dictionary with the code that it checks.
import ./words { Job, Word }

type Jobs = List<Job>

fn single(words: [Word], job: Job) -> List<Jobs> {
  if words.size == 1 and words[0].can_be(job) { [[job]] } else { [] }
}

fn joined(heads: [Jobs], tails: [Jobs]) -> List<Jobs> {
  heads.flat_map(head => tails.map(tail => head + tail))
}

// (determiner) adjective… noun
fn noun_phrases(words: [Word]) -> List<Jobs> {
  noun = words.last()?.noun else return []
  has_determiner = words[0].can_be(:determiner)
  if noun.needs_determiner and not has_determiner { return [] }
  var jobs: Jobs = if has_determiner { [:determiner] } else { [] }
  for word in words[jobs.size..words.size - 1] {
    if not word.can_be(:adjective) { return [] }
    jobs.push(:adjective)
  }

  [jobs + [:noun]]
}

// Any number of prepositional phrases, and of adverbs if they're allowed.
fn extras(words: [Word], allows_adverbs: Bool) -> List<Jobs> {
  if words.is_empty() { return [[]] }
  var found = List<Jobs>()
  if allows_adverbs {
    found.append(joined(single(words[..1], :adverb), extras(words[1..], true)))
  }

  if not words[0].can_be(:preposition) { return found }
  for end in 2..=words.size {
    phrases = joined([[:preposition]], noun_phrases(words[1..end]))
    found.append(joined(phrases, extras(words[end..], allows_adverbs)))
  }

  found
}

// verb (object or adjective) extras
fn verb_phrases(words: [Word], is_plural: Bool) -> List<Jobs> {
  verb = words.first()?.verb else return []
  if verb.form == (if is_plural { :singular } else { :plural }) { return [] }
  var found = List<Jobs>()
  for end in 1..=words.size {
    var middles = List<Jobs>()
    if verb.pattern.stands_alone and end == 1 { middles.push([]) }
    if verb.pattern.takes_object { middles.append(noun_phrases(words[1..end])) }
    if verb.pattern.links { middles.append(single(words[1..end], :adjective)) }
    found.append(joined(joined([[:verb]], middles), extras(words[end..], true)))
  }

  found
}

// (adverb) verb phrase
fn predicates(words: [Word], is_plural: Bool) -> List<Jobs> {
  verb_phrases(words, is_plural)
    + joined(single(words[..1], :adverb), verb_phrases(words[1..], is_plural))
}

pub fn model_readings(words: [Word]) -> List<Jobs> {
  var found = List<Jobs>()
  for noun_end in 1..words.size {
    phrases = noun_phrases(words[..noun_end])
    if phrases.is_empty() { continue }
    is_plural = words[noun_end - 1].noun?.is_plural else false
    for subject_end in noun_end..words.size {
      subjects = joined(phrases, extras(words[noun_end..subject_end], false))
      found.append(joined(subjects, predicates(words[subject_end..], is_plural)))
    }
  }

  found
}

pub fn every_order(words: [Word]) -> List<List<Word>> {
  if words.is_empty() { return [[]] }
  var orders = List<List<Word>>()
  for at, word in words {
    for rest in every_order(words[..at] + words[at + 1..]) { orders.push([word] + rest) }
  }

  orders
}

pub fn tiles(text: Str) -> List<Word> {
  text.lower_ascii().words().list().map(name => Word.from_name(name) else panic("unknown word"))
}
