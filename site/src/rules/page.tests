import ./model { every_order, tiles }
import ./words { spell }

const keep_the_light = Goal { to_save: [:light], to_lose: [:stone] }

test "only the right sentence meets the goal" {
  winners = every_order(tiles("THE LIGHT STONE FALLS")).filter(it => keep_the_light.is_met_by(it))
  expect winners.map(words => spell(words)) == ["THE STONE LIGHT FALLS"]
}

test "the goal says what went wrong" {
  expect keep_the_light.wrongly_eaten(tiles("THE LIGHT STONE FALLS")) == [:light]
  expect keep_the_light.wrongly_spared(tiles("THE LIGHT STONE FALLS")) == [:stone]
  expect keep_the_light.wrongly_eaten(tiles("THE FALLS LIGHT STONE")) == []
  expect keep_the_light.wrongly_spared(tiles("THE FALLS LIGHT STONE")) == [:stone]
}

test "a page needs an answer that uses each tile once and meets the goal" {
  hand = tiles("THE LIGHT STONE FALLS")
  expect Page.of(hand, keep_the_light, tiles("THE STONE LIGHT FALLS")) is not none
  for answer in ["THE LIGHT STONE FALLS", "STONE LIGHT FALLS", "THE STONE STONE LIGHT FALLS"] {
    expect Page.of(hand, keep_the_light, tiles(answer)) is none
  }
}

test "a page can't have the same word on two tiles, even if it has an answer" {
  answer = tiles("THE STARS LIGHT THE STONE FALLS")
  expect keep_the_light.is_met_by(answer)
  expect Page.of(answer, keep_the_light, answer) is none
}
