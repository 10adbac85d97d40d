import ./model { every_order, model_readings, tiles }
import ./words { spell }

fn after_dinner(text: Str) -> Text { spell(survivors(tiles(text))) }

test "the worm eats LIGHT from one of the brief's sentences, and not from the other" {
  expect after_dinner("THE LIGHT STONE FALLS") == "THE STONE FALLS"
  expect after_dinner("THE STONE LIGHT FALLS") == "THE LIGHT FALLS"
}

test "a word that's an adjective in only some readings is spared" {
  expect after_dinner("THE COLD GIANT WAVES CALM SHIPS") == "THE GIANT WAVES CALM SHIPS"
}

test "nothing is eaten from words that aren't a sentence" {
  expect after_dinner("LIGHT THE FALLS STONE") == "LIGHT THE FALLS STONE"
  expect after_dinner("") == ""
}

test "what's left is what the model would leave" {
  hand = each(
    "THE ROSE TURNS GOLD IRON COLD",
    "HER PLAIN SHADOWS SMOOTH AMBER SINGS",
    "THE AMBER MOON SINGS UNDER SHADOWS",
  )
  for order in every_order(tiles(hand)) {
    found = model_readings(order)
    var left = List<Word>()
    for at, word in order {
      if found.is_empty() or found.any(jobs => jobs[at] != :adjective) { left.push(word) }
    }

    expect survivors(order) == left
  }
}
