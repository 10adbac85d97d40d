import ./grammar { readings }
import ./model { every_order, tiles }

fn outlines(text: Str) -> List<Text> {
  words = tiles(text)
  readings(words).map(jobs => structure(jobs).outline(words.map(word => word.caps())))
}

test "each reading of an ambiguous sentence has its own structure" {
  expect outlines("THE GIANT WAVES CALM SHIPS") == [
    "[sentence: [subject: THE GIANT WAVES] [predicate: CALM [object: SHIPS]]]",
    "[sentence: [subject: THE GIANT] [predicate: WAVES [object: CALM SHIPS]]]",
  ]
}

test "an adjective after a linking verb isn't an object" {
  expect outlines("THE ROSE TURNS GOLD") == [
    "[sentence: [subject: THE ROSE] [predicate: TURNS GOLD]]",
    "[sentence: [subject: THE ROSE] [predicate: TURNS [object: GOLD]]]",
  ]
}

test "a prepositional phrase belongs to the half that it's in" {
  expect outlines("GOLD NEAR STARS FALLS") == [
    "[sentence: [subject: GOLD [prepositional phrase: NEAR [noun phrase: STARS]]] [predicate: FALLS]]",
  ]
  expect outlines("GOLD FALLS NEAR STARS") == [
    "[sentence: [subject: GOLD] [predicate: FALLS [prepositional phrase: NEAR [noun phrase: STARS]]]]",
  ]
}

fn leaves(tree: Tree) -> List<Int> {
  match tree {
    :word(at) => [at]
    :phrase(_, parts) => parts.flat_map(part => leaves(part))
  }
}

test "a tree has every word once, in order" {
  for order in every_order(tiles("THE ROSE TURNS GOLD FELT PAST")) {
    for jobs in readings(order) { expect leaves(structure(jobs)) == [0, 1, 2, 3, 4, 5] }
  }
}
