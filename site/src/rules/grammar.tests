import ./model { every_order, model_readings, tiles }

fn read(text: Str) -> List<Text> {
  readings(tiles(text)).map(jobs => jobs.map(job => job.short).join(" "))
}

test "the brief's two sentences each have one reading" {
  expect read("THE LIGHT STONE FALLS") == ["det adj noun verb"]
  expect read("THE STONE LIGHT FALLS") == ["det adj noun verb"]
}

test "an ambiguous sentence has all of its readings" {
  expect read("THE GIANT WAVES CALM SHIPS") == ["det adj noun verb noun", "det noun verb adj noun"]
  expect read("THE ROSE TURNS GOLD") == ["det noun verb adj", "det noun verb noun"]
}

test "the garden path has a way through" {
  expect read("THE OLD MAN MY BOATS") == ["det noun verb det noun"]
}

test "the verb agrees with the subject, and not with a noun that's beside it" {
  expect read("THE STONE LIGHT GOLD") == []
  expect read("THE STARS LIGHT GOLD") == ["det noun verb noun"]
  expect read("GOLD NEAR STARS FALLS") == ["noun prep noun verb"]
  expect read("STARS NEAR GOLD FALLS") == []
  expect read("STARS ROSE") == ["noun verb"] and read("GOLD ROSE") == ["noun verb"]
}

test "some nouns need a determiner, and some verbs need an object" {
  expect read("GIANT FALLS") == [] and read("THE GIANT FALLS") == ["det noun verb"]
  expect read("STARS LIGHT") == [] and read("GOLD FALLS STONE") == []
}

test "no words are no sentence" { expect read("") == [] }

fn expect_model_agrees(words: [Word]) {
  found = readings(words)
  expected = model_readings(words)
  expect found.size == expected.size and expected.all(jobs => found.has(jobs))
}

test "every order of some versatile words is read as the model reads it" {
  set_time_limit(120s)
  for hand in [
    "THE ROSE TURNS GOLD FELT PAST",
    "THE BRAVE WAVES ROUND LIGHT NEAR",
    "MY THE OLD MAN FALLS FAST",
    "STARS NEAR GOLD PAST SALT LEFT",
    "HER MOON SINGS UNDER AMBER SHADOWS",
    "THE PLAIN SHADOWS SMOOTH AMBER UNDER",
  ] {
    for order in every_order(tiles(hand)) { expect_model_agrees(order) }
  }
}

test "any words are read as the model reads them" (words: List<Word>) {
  expect_model_agrees(words[..min(words.size, 9)])
}

// The fewest words that bring the grammar to each of its stages.
fn openings() -> Map<Stage, List<Word>> {
  var found = Map<Stage, List<Word>>(), done = 0
  found[start] = []
  while done < found.size {
    stage = found.keys()[done]
    for word in Word.all {
      for job in word.jobs() {
        next = step(stage, word, job) else continue
        if not found.has(next) { found[next] = found[stage] + [word] }
      }
    }

    done += 1
  }

  found
}

// Each kind of word that could come next, with subjects and verbs of both numbers.
const endings: List<Text> = [
  "", "GOLD", "GIANT", "DRY", "STILL", "THE GIANT", "DRY GOLD", "DRY GIANT", "ROUND STARS",
  "FALLS", "CLEAR", "STILL FALLS", "STILL CLEAR", "STILL STILL FALLS", "STILL ROUND STARS FALLS",
  "ROUND STARS FALLS", "ROUND GOLD CLEAR", "STARS FALLS", "STARS CLEAR", "GIANT FALLS",
  "GIANT CLEAR", "THE GIANT FALLS", "THE GIANT CLEAR",
]

test "every word, at every stage of a sentence, is read as the model reads it" {
  set_time_limit(120s)
  found = openings()
  expect found.size == 23
  for _, opening in found {
    for ending in endings.map(text => tiles(text)) {
      for word in Word.all { expect_model_agrees(opening + [word] + ending) }
    }
  }
}
