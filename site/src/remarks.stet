// What the worm says.
import ./rules/grammar { readings }
import ./rules/snag { Snag, find_snag }
import ./rules/words { Word, spell }

// Joins names as in "A, B and C".
fn listed(names: [Text], conjunction: Str) -> Text {
  if names.size < 2 { return names.join("") }
  "{names[..names.size - 1].join(", ")} {conjunction} {names[names.size - 1]}"
}

pub fn before_dinner(words: [Word]) -> Text {
  if find_snag(words) is some(snag) { return "That's no sentence. {complaint(words, snag)}" }
  count = readings(words).size
  if count == 1 {
    return "I can read that just one way. Move the tiles about, or shall I dine?"
  }

  "I can read that {count} ways, and I'll only eat what's an adjective in every one."
}

fn complaint(words: [Word], snag: Snag) -> Text {
  opening = spell(words[..snag.read.size])
  wanted = listed(snag.expected.map(job => Text(job.with_article)), "or")
  word = words.get(snag.read.size)?.caps() else ""

  match snag.problem {
    :unfinished => "It stops while I'm still waiting for {missing(snag)}."
    :disagrees => "As a verb, {word} doesn't agree with {opening}."
    :lacks_determiner => "As a noun, {word} needs a determiner such as THE."
    :out_of_place => "After {opening} I expected {wanted}, and not {word}."
  }
}

fn missing(snag: Snag) -> Str {
  if snag.expected.has(:verb) { return "a verb" }
  if snag.read.last() == :verb { "the verb's object" } else { "a noun" }
}
