import ./rules/model { every_order, tiles }
import ./rules/worm { survivors }

test "words go one at a time, as the worm reaches them" {
  words = tiles("GOLD STARS LIGHT THE FAST FALLS")
  expect stops(words) == [0, 2, 4]
  expect Phase.crawling(0).eaten(words) == []
  expect Phase.tasting(0).eaten(words) == [:gold]
  expect Phase.crawling(4).eaten(words) == [:gold]
  expect Phase.tasting(4).eaten(words) == [:gold, :fast]
}

test "the words that are seen to go are just those that don't survive" {
  for order in every_order(tiles("THE ROSE TURNS GOLD IRON COLD")) {
    eaten = Phase.dined.eaten(order)
    expect order.filter(word => not eaten.has(word)) == survivors(order)
  }
}

test "the worm crawls to each stop, tastes it, and is done" {
  words = tiles("THE STONE LIGHT FALLS")
  var phases: List<Phase> = [:arranging]
  for at in 0..5 { phases.push(phases[at].next(words)) }
  expect phases == [:arranging, :crawling(1), :tasting(1), :crawling(2), :tasting(2), :dined]
}

test "the worm munches only what it eats" {
  words = tiles("THE STONE LIGHT FALLS")
  expect Phase.tasting(1).cue(words, true) == :munch and Phase.tasting(2).cue(words, true) == :sniff
  expect Phase.dined.cue(words, true) == :cheer and Phase.dined.cue(words, false) == :sigh
}
