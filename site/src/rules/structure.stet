// The structure of a reading, as a tree of phrases.
import ./words { Job }

pub table Kind  | label: Str             | short: Str {
  sentence      | "sentence"             | "sentence"
  subject       | "subject"              | "subject"
  predicate     | "predicate"            | "predicate"
  object        | "object"               | "object"
  prepositional | "prepositional phrase" | "prep. phrase"
  noun_phrase   | "noun phrase"          | "n. phrase"
}

// A word is given by its position in the sentence.
pub type Tree = word(Int) | phrase(Kind, List<Tree>)

// The positions of a tree's words, from left to right.
pub spec fn words_under(tree: Tree) -> [Int] {
  match tree {
    :word(at) => [at]
    :phrase(_, parts) => parts.flat_map(part => words_under(part))
  }
}

spec fn words_under_each(parts: [Tree]) -> [Int] { parts.flat_map(part => words_under(part)) }

// `jobs` has to be a reading that the grammar found.
pub fn structure(jobs: [Job]) -> Tree {
  // A tree has every word once, in order.
  claim words_under(result) == range_list(0, jobs.size)

  var at = 0
  subject = read_subject(jobs, edit at)
  :phrase(:sentence, [subject, read_predicate(jobs, edit at)])
}

fn read_subject(jobs: [Job], edit at: Int) -> Tree {
  claim old at <= at <= jobs.size and words_under(result) == range_list(old at, at)

  var parts = read_through_noun(jobs, edit at)
  while jobs[at] == :preposition { parts.push(read_prepositional(jobs, edit at)) }
  :phrase(:subject, parts)
}

fn read_predicate(jobs: [Job], edit at: Int) -> Tree {
  proved require at <= jobs.size
  claim words_under(result) == range_list(old at, jobs.size)

  var parts = List<Tree>()
  while at < jobs.size {
    invariant old at <= at <= jobs.size and words_under_each(parts) == range_list(old at, at)

    if jobs[at] == :preposition {
      parts.push(read_prepositional(jobs, edit at))
    } else if begins_noun_phrase(jobs[at..]) {
      parts.push(:phrase(:object, read_through_noun(jobs, edit at)))
    } else {
      parts.push(read_word(edit at))
    }
  }

  :phrase(:predicate, parts)
}

fn read_prepositional(jobs: [Job], edit at: Int) -> Tree {
  claim old at <= at <= jobs.size and words_under(result) == range_list(old at, at)

  preposition = read_word(edit at)
  :phrase(:prepositional, [preposition, :phrase(:noun_phrase, read_through_noun(jobs, edit at))])
}

// An adjective that no noun follows, as in TURNS GOLD, isn't part of a noun phrase.
fn begins_noun_phrase(jobs: [Job]) -> Bool {
  jobs.first_where(job => job != :adjective) is some(:determiner | :noun)
}

fn read_through_noun(jobs: [Job], edit at: Int) -> List<Tree> {
  claim old at <= at <= jobs.size and words_under_each(result) == range_list(old at, at)

  var parts = List<Tree>()
  while jobs[at] != :noun { parts.push(read_word(edit at)) }
  parts.push(read_word(edit at))
  parts
}

fn read_word(edit at: Int) -> Tree {
  at += 1
  :word(at - 1)
}

// Writes a tree out with brackets, for someone who can't see the drawing.
pub fn Tree.outline(self, names: [Text]) -> Text {
  match self {
    :word(at) => names[at]
    :phrase(kind, parts) => "[{kind.label}: {parts.map(part => part.outline(names)).join(" ")}]"
  }
}
