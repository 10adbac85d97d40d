test "a word lists its jobs" {
  expect Word.light.jobs() == [:adjective, :noun, :verb]
  expect Word.near.jobs() == [:adjective, :verb, :adverb, :preposition]
  expect Word.the.jobs() == [:determiner]
}

test "the determiners come first, and then the rest in alphabetical order" {
  names = Word.all.map(word => word.caps())
  expect names.size == 64 and names[..3] == ["THE", "MY", "HER"]
  expect names[3..] == names[3..].sorted()
}

test "every word has a job, and no adjective is only an adjective" {
  for word in Word.all { expect word.jobs().any(job => job != :adjective) }
}

test "a sentence that's spelled out reads back" (words: List<Word>) {
  expect parse(spell(words)) == words
}

test "a word that isn't in the dictionary is refused" {
  expect parse("THE LIGHT ZEBRA FALLS") is none
}
