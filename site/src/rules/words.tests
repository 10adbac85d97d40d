test "a word lists its jobs" {
  expect Word.light.jobs() == [:adjective, :noun, :verb]
  expect Word.near.jobs() == [:adjective, :verb, :adverb, :preposition]
  expect Word.the.jobs() == [:determiner]
}

test "every word has a job, and no adjective is only an adjective" {
  for word in Word.all { expect word.jobs().any(job => job != :adjective) }
}

test "a sentence that's spelled out reads back" (words: List<Word>) {
  expect parse(spell(words)) == words
}

test "a word that isn't in the dictionary is refused" {
  expect parse("THE LIGHT ZEBRA FALLS") is none
}
