import ./model { tiles }
import ./page { Goal }
import ./words { spell }

fn first_page() -> Arrangement {
  goal = Goal { to_save: [:light], to_lose: [:stone] }
  page = Page.of(tiles("FALLS LIGHT THE STONE"), goal, tiles("THE STONE LIGHT FALLS"))
  Arrangement(page else panic("the answer is wrong"))
}

test "a word moves either way, and the others keep their order" {
  var arrangement = first_page()
  arrangement.move(:falls, 2)
  expect spell(arrangement.words) == "LIGHT THE FALLS STONE"
  arrangement.move(:stone, 0)
  expect spell(arrangement.words) == "STONE LIGHT THE FALLS"
}

test "a move of a missing word, or to a missing place, does nothing" {
  var arrangement = first_page()
  arrangement.move(:giant, 0)
  arrangement.move(:the, 4)
  arrangement.move(:the, -1)
  expect spell(arrangement.words) == "FALLS LIGHT THE STONE"
}

test "the answer can be given a word at a time" {
  var arrangement = first_page()
  expect arrangement.follow_answer() == 1 and spell(arrangement.words) == "THE FALLS LIGHT STONE"
  expect arrangement.follow_answer() == 2 and spell(arrangement.words) == "THE STONE FALLS LIGHT"
  expect arrangement.follow_answer() == 4 and spell(arrangement.words) == "THE STONE LIGHT FALLS"
  expect arrangement.follow_answer() == 4 and spell(arrangement.words) == "THE STONE LIGHT FALLS"
}

test "a shuffle changes the order" (seed: Int) {
  var arrangement = first_page()
  arrangement.shuffle(seed)
  expect spell(arrangement.words) != "FALLS LIGHT THE STONE"
}

test "a page doesn't begin solved, even if its tiles arrive that way" {
  answer = tiles("THE GIANT WAVES CALM COLD SHIPS")
  page = Page.of(answer, Goal { to_save: [:giant, :calm], to_lose: [:cold] }, answer)
  expect spell(Arrangement(page else panic("no answer")).words) == "SHIPS THE GIANT WAVES CALM COLD"
}

test "a page doesn't begin solved, even if it's won however far its tiles are turned round" {
  row = tiles("FELT WARM LIGHT TURNS")
  goal = Goal { to_save: [:turns], to_lose: [:warm] }
  at = each(0..4)
  turned = row[at..] + row[..at]
  page = Page.of(turned, goal, turned) else panic("it doesn't win")
  expect not goal.is_met_by(Arrangement(page).words)
}
