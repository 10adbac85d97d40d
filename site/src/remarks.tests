import ./rules/model { tiles }

fn remark(text: Str) -> Text {
  before_dinner(tiles(text)).replace("That's no sentence. ", "")
}

test "the worm counts the readings" {
  expect remark("THE LIGHT STONE FALLS").starts_with("I can read that just one way.")
  expect remark("THE ROSE TURNS GOLD").starts_with("I can read that 2 ways,")
}

test "the worm says why words aren't a sentence" {
  expect remark("THE STARS FALLS") == "As a verb, FALLS doesn't agree with THE STARS."
  expect remark("FALLS THE LIGHT STONE") == "As a noun, FALLS needs a determiner such as THE."
  expect remark("LIGHT THE STONE FALLS")
    == "After LIGHT I expected a verb, an adverb or a preposition, and not THE."
  expect remark("THE STARS") == "It stops while I'm still waiting for a verb."
  expect remark("STARS LIGHT") == "It stops while I'm still waiting for the verb's object."
  expect remark("STARS LIGHT THE") == "It stops while I'm still waiting for a noun."
}

test "the worm says so when the very first word can't begin a sentence" {
  word = each("SINGS", "UNDER")
  expect remark("{word} THE MOON")
    == "At the start I expected a determiner, an adjective or a noun, and not {word}."
  expect remark("MOON SINGS") == "As a noun, MOON needs a determiner such as THE."
}

test "the worm says that MOON needs a determiner, even after a word that might have been the noun" {
  expect remark(each("AMBER MOON SINGS HER", "HER SHADOWS SMOOTH AMBER MOON"))
    == "As a noun, MOON needs a determiner such as THE."
  expect remark("STARS MOON")
    == "After STARS I expected a verb, an adverb or a preposition, and not MOON."
}

test "only a word that can be nothing but a noun changes how the worm read the words before it" {
  expect remark("GOLD MOON SAILS THE") == "As a noun, MOON needs a determiner such as THE."
  expect remark("GOLD MAN SAILS THE") == "As a verb, MAN doesn't agree with GOLD."
  expect remark("GOLD SHIPS SINGS")
    == "After GOLD SHIPS I expected a determiner, an adjective or a noun, and not SINGS."
}

test "the worm says why it eats or spares each word" {
  words = tiles("THE COLD GIANT WAVES CALM SHIPS")
  expect on_tasting(words, 1) == "COLD is an adjective in every reading. Delicious!"
  expect on_tasting(words, 2) == "GIANT might be an adjective, but it might be a noun. I daren't."
  expect on_tasting(tiles("THE STONE LIGHT FALLS"), 2) == "LIGHT is a noun here. Not for me."
}

test "the worm says what went wrong" {
  words = tiles("THE COLD FAST LIGHT FALLS")
  expect after_dinner(words, Goal { to_save: [:fast, :cold], to_lose: [] })
    == "Oh dear. I ate FAST and COLD, which you wanted to save."
  expect after_dinner(words, Goal { to_save: [], to_lose: [:cold, :light] })
    == "I couldn't eat LIGHT, which you wanted to lose."
}
