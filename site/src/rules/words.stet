// The dictionary: every word that can be on a tile, and the jobs that it can do.
import json { Json }

pub table Job | short: Str | with_article: Str {
  determiner  | "det"      | "a determiner"
  adjective   | "adj"      | "an adjective"
  noun        | "noun"     | "a noun"
  verb        | "verb"     | "a verb"
  adverb      | "adv"      | "an adverb"
  preposition | "prep"     | "a preposition"
}

// The kinds of noun, as in THE GIANT, GOLD, SHIPS and THE BRAVE.
pub table Noun | is_plural: Bool | needs_determiner: Bool {
  one          | false           | true
  stuff        | false           | false
  many         | true            | false
  the_many     | true            | true
}

// The forms of a verb, as in IT FALLS, THEY FALL, and IT or THEY ROSE.
pub type Form = singular | plural | past

// What may follow a verb: nothing, an object, or an adjective that describes the subject.
pub table Pattern | stands_alone: Bool | takes_object: Bool | links: Bool {
  alone           | true               | false              | false
  object          | false              | true               | false
  either          | true               | true               | false
  link            | false              | true               | true
  free            | true               | true               | true
}

pub data Verb { form: Form, pattern: Pattern }

fn verb(form: Form, pattern: Pattern) -> Verb? { Verb { form, pattern } }

// Authors are offered the words in this order. A private book's id depends on it too, so a new word
// may go anywhere, but no two may change places.
pub table Word | noun: Noun? | verb: Verb?              | other_jobs: List<Job> {
  the          | none        | none                     | [:determiner]
  my           | none        | none                     | [:determiner]
  her          | none        | none                     | [:determiner]
  amber        | :stuff      | none                     | [:adjective]
  bears        | :many       | verb(:singular, :object) | []
  blind        | :the_many   | verb(:plural, :object)   | [:adjective]
  boats        | :many       | none                     | []
  brave        | :the_many   | verb(:plural, :object)   | [:adjective]
  calm         | :stuff      | verb(:plural, :either)   | [:adjective]
  clear        | none        | verb(:plural, :either)   | [:adjective]
  cold         | :stuff      | none                     | [:adjective]
  dark         | :one        | none                     | [:adjective]
  deep         | :one        | none                     | [:adjective, :adverb]
  dreams       | :many       | verb(:singular, :either) | []
  dry          | none        | verb(:plural, :either)   | [:adjective]
  empty        | none        | verb(:plural, :either)   | [:adjective]
  falls        | :the_many   | verb(:singular, :alone)  | []
  fast         | :one        | verb(:plural, :alone)    | [:adjective, :adverb]
  felt         | :stuff      | verb(:past, :link)       | [:adjective]
  flies        | :many       | verb(:singular, :either) | []
  free         | none        | verb(:plural, :object)   | [:adjective, :adverb]
  giant        | :one        | none                     | [:adjective]
  glass        | :stuff      | none                     | [:adjective]
  gold         | :stuff      | none                     | [:adjective]
  grave        | :one        | none                     | [:adjective]
  green        | :stuff      | none                     | [:adjective]
  guards       | :many       | verb(:singular, :object) | []
  hollow       | :one        | verb(:plural, :object)   | [:adjective]
  iron         | :stuff      | verb(:plural, :object)   | [:adjective]
  leaves       | :many       | verb(:singular, :either) | []
  left         | none        | verb(:past, :either)     | [:adjective, :adverb]
  light        | :stuff      | verb(:plural, :object)   | [:adjective]
  lost         | :the_many   | verb(:past, :either)     | [:adjective]
  man          | :one        | verb(:plural, :object)   | []
  moon         | :one        | none                     | []
  near         | none        | verb(:plural, :object)   | [:adjective, :adverb, :preposition]
  old          | :the_many   | none                     | [:adjective]
  open         | none        | verb(:plural, :either)   | [:adjective]
  paper        | :stuff      | verb(:plural, :object)   | [:adjective]
  past         | :one        | none                     | [:adjective, :adverb, :preposition]
  plain        | :one        | none                     | [:adjective]
  quiet        | :stuff      | verb(:plural, :object)   | [:adjective]
  rings        | :many       | verb(:singular, :either) | []
  rocks        | :many       | verb(:singular, :either) | []
  rose         | :one        | verb(:past, :alone)      | [:adjective]
  round        | none        | verb(:plural, :object)   | [:adjective, :preposition]
  sails        | :many       | verb(:singular, :either) | []
  salt         | :stuff      | verb(:plural, :object)   | [:adjective]
  secret       | :one        | none                     | [:adjective]
  shadows      | :many       | verb(:singular, :object) | []
  ships        | :many       | verb(:singular, :object) | []
  silver       | :stuff      | none                     | [:adjective]
  sings        | none        | verb(:singular, :either) | []
  slow         | none        | verb(:plural, :either)   | [:adjective, :adverb]
  smooth       | none        | verb(:plural, :object)   | [:adjective]
  stars        | :many       | none                     | []
  still        | none        | verb(:plural, :object)   | [:adjective, :adverb]
  stone        | :stuff      | verb(:plural, :object)   | [:adjective]
  tame         | none        | verb(:plural, :object)   | [:adjective]
  turns        | :many       | verb(:singular, :free)   | []
  under        | none        | none                     | [:preposition]
  warm         | none        | verb(:plural, :either)   | [:adjective]
  waves        | :many       | verb(:singular, :either) | []
  wild         | :one        | none                     | [:adjective]
}

Word is Json

pub fn Word.can_be(self, job: Job) -> Bool {
  match job {
    :noun => @noun is not none
    :verb => @verb is not none
    else => @other_jobs.has(job)
  }
}

pub fn Word.jobs(self) -> List<Job> { Job.all.filter(job => @can_be(job)) }

// The word as it's printed on its tile.
pub fn Word.caps(self) -> Text { @name.upper_ascii() }

pub fn spell(words: [Word]) -> Text { words.map(word => word.caps()).join(" ") }

// Returns none if any word isn't in the dictionary.
pub fn parse(text: Str) -> List<Word>? {
  var words = List<Word>()
  for name in text.lower_ascii().words() { words.push(try Word.from_name(name)) }
  words
}
