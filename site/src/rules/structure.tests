import ./grammar { Reading, Stage, readings, start, step }
import ./model { every_order, tiles }
import ./words { Word }

fn outlines(text: Str) -> List<Text> {
  words = tiles(text)
  readings(words).map(jobs => structure(jobs).outline(words.map(word => word.caps())))
}

test "each reading of an ambiguous sentence has its own structure" {
  expect outlines("THE GIANT WAVES CALM SHIPS") == [
    "[sentence: [subject: THE GIANT WAVES] [predicate: CALM [object: SHIPS]]]",
    "[sentence: [subject: THE GIANT] [predicate: WAVES [object: CALM SHIPS]]]",
  ]
}

test "an adjective after a linking verb isn't an object" {
  expect outlines("THE ROSE TURNS GOLD") == [
    "[sentence: [subject: THE ROSE] [predicate: TURNS GOLD]]",
    "[sentence: [subject: THE ROSE] [predicate: TURNS [object: GOLD]]]",
  ]
}

test "a prepositional phrase belongs to the half that it's in" {
  expect outlines("GOLD NEAR STARS FALLS") == [
    "[sentence: [subject: GOLD [prepositional phrase: NEAR [noun phrase: STARS]]] [predicate: FALLS]]",
  ]
  expect outlines("GOLD FALLS NEAR STARS") == [
    "[sentence: [subject: GOLD] [predicate: FALLS [prepositional phrase: NEAR [noun phrase: STARS]]]]",
  ]
}

fn leaves(tree: Tree) -> List<Int> {
  match tree {
    :word(at) => [at]
    :phrase(_, parts) => parts.flat_map(part => leaves(part))
  }
}

test "a tree has every word once, in order" {
  for order in every_order(tiles("THE ROSE TURNS GOLD FELT PAST")) {
    for jobs in readings(order) { expect leaves(structure(jobs)) == [0, 1, 2, 3, 4, 5] }
  }
}

// Every row of jobs that the grammar accepts for any words at all, up to this length.
fn every_reading(longest: Int) -> Set<Reading> {
  var found = Set<Reading>(), openings = Set<(Reading, Stage)>()
  openings.add(([], start))
  for _ in 0..longest {
    var longer = Set<(Reading, Stage)>()
    for (jobs, stage) in openings {
      for word in Word.all {
        for job in word.jobs() {
          next = step(stage, word, job) else continue
          longer.add((jobs + [job], next))
          if next.can_end() { found.add(jobs + [job]) }
        }
      }
    }

    openings = longer
  }

  found
}

// Expects a phrase to be made as the Rules dialog says, and returns what it's called.
fn expect_well_made(tree: Tree, jobs: [Job]) -> Text {
  :phrase(kind, parts) = tree else return jobs[leaves(tree)[0]].name
  var rest: List<Text> = parts.map(part => expect_well_made(part, jobs))
  match kind {
    :sentence => expect skip_one(edit rest, ["subject"]) and skip_one(edit rest, ["predicate"])
    :prepositional =>
      expect skip_one(edit rest, ["preposition"]) and skip_one(edit rest, ["noun_phrase"])
    :subject | :object | :noun_phrase => {
      _ = skip_one(edit rest, ["determiner"])
      while skip_one(edit rest, ["adjective"]) {}
      expect skip_one(edit rest, ["noun"])
      while kind == :subject and skip_one(edit rest, ["prepositional"]) {}
    }
    :predicate => {
      _ = skip_one(edit rest, ["adverb"])
      expect skip_one(edit rest, ["verb"])
      _ = skip_one(edit rest, ["object", "adjective"])
      while skip_one(edit rest, ["adverb", "prepositional"]) {}
    }
  }

  expect rest == []
  kind.name
}

fn skip_one(edit names: List<Text>, allowed: [Str]) -> Bool {
  if names.is_empty() or not allowed.has(names[0]) { return false }
  names.remove(0)
  true
}

// A page has at most seven tiles.
test "every reading of up to eight words has a tree, whose phrases are those of the rules" {
  set_time_limit(120s)
  found = every_reading(8)
  expect found.has([:noun, :verb]) and found.size > 500
  for jobs in found { expect expect_well_made(structure(jobs), jobs) == "sentence" }
}
