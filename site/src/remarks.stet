// What the worm says.
import ./rules/grammar { readings }
import ./rules/page { Goal }
import ./rules/snag { Snag, find_snag }
import ./rules/words { Job, Word, spell }
import ./rules/worm { eats, survivors }

// Joins names as in "A, B and C".
fn listed(names: [Text], conjunction: Str) -> Text {
  if names.size < 2 { return names.join("") }
  "{names[..names.size - 1].join(", ")} {conjunction} {names[names.size - 1]}"
}

pub fn before_dinner(words: [Word]) -> Text {
  if find_snag(words) is some(snag) { return "That's no sentence. {complaint(words, snag)}" }
  count = readings(words).size
  if count == 1 {
    return "I can read that just one way. Move the tiles about, or shall I dine?"
  }

  "I can read that {count} ways, and I'll only eat what's an adjective in every one."
}

fn complaint(words: [Word], snag: Snag) -> Text {
  opening = spell(words[..snag.read.size])
  wanted = listed(snag.expected.map(job => Text(job.with_article)), "or")
  word = words.get(snag.read.size)?.caps() else ""

  match snag.problem {
    :unfinished => "It stops while I'm still waiting for {missing(snag)}."
    :disagrees => "As a verb, {word} doesn't agree with {opening}."
    :lacks_determiner => "As a noun, {word} needs a determiner such as THE."
    :out_of_place if snag.read.is_empty() => "At the start I expected {wanted}, and not {word}."
    :out_of_place => "After {opening} I expected {wanted}, and not {word}."
  }
}

fn missing(snag: Snag) -> Str {
  if snag.expected.has(:verb) { return "a verb" }
  if snag.read.last() == :verb { "the verb's object" } else { "a noun" }
}

pub fn on_tasting(words: [Word], at: Int) -> Text {
  word = words[at].caps()
  jobs = readings(words).map(reading => reading[at])
  if eats(words, at) {
    return if jobs.size == 1 {
      "{word} is an adjective. Delicious!"
    } else {
      "{word} is an adjective in every reading. Delicious!"
    }
  }

  others = Job.all.filter(job => job != :adjective and jobs.has(job))
  named = listed(others.map(job => Text(job.with_article)), "or")
  if jobs.has(:adjective) {
    return "{word} might be an adjective, but it might be {named}. I daren't."
  }

  "{word} is {named} here. Not for me."
}

pub fn after_dinner(words: [Word], goal: Goal) -> Text {
  if goal.is_met_by(words) {
    return "Just as you ordered! That leaves {spell(survivors(words))}."
  }

  eaten = listed(goal.wrongly_eaten(words).map(word => word.caps()), "and")
  spared = listed(goal.wrongly_spared(words).map(word => word.caps()), "or")
  if spared.is_empty() { return "Oh dear. I ate {eaten}, which you wanted to save." }
  if eaten.is_empty() { return "I couldn't eat {spared}, which you wanted to lose." }
  "Oh dear. I ate {eaten}, and I couldn't eat {spared}."
}

pub fn hint(nudge: Str, opening: [Word], is_won: Bool) -> Text {
  if is_won { return "This arrangement works." }
  if opening.is_empty() { return "{nudge} (Another hint will move a word.)" }
  "{nudge} One answer begins {spell(opening)}."
}
