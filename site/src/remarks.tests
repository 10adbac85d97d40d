import ./rules/model { tiles }

fn remark(text: Str) -> Text {
  before_dinner(tiles(text)).replace("That's no sentence. ", "")
}

test "the worm counts the readings" {
  expect remark("THE LIGHT STONE FALLS").starts_with("I can read that just one way.")
  expect remark("THE ROSE TURNS GOLD").starts_with("I can read that 2 ways,")
}

test "the worm says why words aren't a sentence" {
  expect remark("THE STARS FALLS") == "As a verb, FALLS doesn't agree with THE STARS."
  expect remark("FALLS THE LIGHT STONE") == "As a noun, FALLS needs a determiner such as THE."
  expect remark("LIGHT THE STONE FALLS")
    == "After LIGHT I expected a verb, an adverb or a preposition, and not THE."
  expect remark("THE STARS") == "It stops while I'm still waiting for a verb."
  expect remark("STARS LIGHT") == "It stops while I'm still waiting for the verb's object."
  expect remark("STARS LIGHT THE") == "It stops while I'm still waiting for a noun."
}
