import ./model { tiles }
import ./page { Goal }
import ./words { spell }

fn first_page() -> Arrangement {
  goal = Goal { to_save: [:light], to_lose: [:stone] }
  page = Page.of(tiles("FALLS LIGHT THE STONE"), goal, tiles("THE STONE LIGHT FALLS"))
  Arrangement(page else panic("the answer is wrong"))
}

test "a word moves either way, and the others keep their order" {
  var arrangement = first_page()
  arrangement.move(:falls, 2)
  expect spell(arrangement.words) == "LIGHT THE FALLS STONE"
  arrangement.move(:stone, 0)
  expect spell(arrangement.words) == "STONE LIGHT THE FALLS"
}

test "a move of a missing word, or to a missing place, does nothing" {
  var arrangement = first_page()
  arrangement.move(:giant, 0)
  arrangement.move(:the, 4)
  arrangement.move(:the, -1)
  expect spell(arrangement.words) == "FALLS LIGHT THE STONE"
}

test "the answer can be given a few words at a time" {
  var arrangement = first_page()
  arrangement.begin_with_answer(2)
  expect spell(arrangement.words) == "THE STONE FALLS LIGHT"
  arrangement.begin_with_answer(9)
  expect spell(arrangement.words) == "THE STONE LIGHT FALLS"
}
