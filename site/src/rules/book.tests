import ./library { books }
import ./model { tiles }
import ./page { Goal }
import ./words { spell }

fn line(text: Str) -> Line { Line { words: tiles(text), has_star: true } }

fn tiles_on(progress: Progress) -> Text { spell(progress.page?.tiles else []) }

test "what survives is carried onto the next page" {
  var progress = Progress(books[0])
  expect progress.turn(line("THE STONE LIGHT FALLS"))
  expect tiles_on(progress) == "THE LIGHT FALLS FAST COLD"
}

test "a page isn't turned by a losing sentence, or by one that leaves out a tile" {
  var progress = Progress(books[0])
  expect not progress.turn(line("THE LIGHT STONE FALLS"))
  expect not progress.turn(line("STONE LIGHT FALLS"))
  expect tiles_on(progress) == "THE LIGHT STONE FALLS"
}

test "a word that's left to the player follows them only if it lives" {
  opening = [line("THE OLD GIANT WAVES CALM"), line("THE COLD GIANT WAVES CALM SHIPS")]
  spared = resume(books[1], opening + [line("THE CALM GIANT WAVES PAST SHIPS")])
  expect tiles_on(spared) == "THE GIANT WAVES PAST SHIPS SALT BRAVE"
  expect spared.page?.goal.to_lose == [:salt, :past]
  eaten = resume(books[1], opening + [line("THE CALM PAST GIANT WAVES SHIPS")])
  expect tiles_on(eaten) == "THE GIANT WAVES SHIPS SALT BRAVE"
  expect eaten.page?.goal.to_lose == [:salt]
}

test "saved lines count only up to the first that doesn't win" {
  saved = ["THE STONE LIGHT FALLS", "THE LIGHT FALLS", "THE COLD LIGHT FALLS FAST"]
  expect resume(books[0], saved.map(text => line(text))).lines.size == 1
}

fn draft(fresh: Str, save: Str, lose: Str, answer: Str) -> Draft {
  goal = Goal { to_save: tiles(save), to_lose: tiles(lose) }
  Draft { fresh: tiles(fresh), goal, answers: [tiles(answer)], note: "" }
}

fn passes(drafts: [Draft]) -> Bool {
  UncheckedBook { id: "", title: "", drafts }.checked_book() is not none
}

test "a book fails its check if some win leads to a dead end" {
  // PAST is left to the player here, and the draft's own answer spares it.
  first =
    draft("THE CALM GIANT WAVES PAST SHIPS", "GIANT", "CALM", "THE CALM GIANT WAVES PAST SHIPS")
  expect passes([first, draft("OLD", "GIANT", "OLD", "THE OLD GIANT WAVES PAST SHIPS")])

  // The first of these has nothing to save if PAST is eaten, and the second no answer if it's
  // spared.
  expect not passes([first, draft("OLD", "PAST", "OLD", "THE OLD GIANT WAVES PAST SHIPS")])
  expect not passes([first, draft("OLD", "GIANT", "OLD", "THE OLD GIANT WAVES SHIPS")])
}

test "a book fails its check with no pages, or if a new word is one that survived" {
  first = draft("THE LIGHT STONE FALLS", "LIGHT", "STONE", "THE STONE LIGHT FALLS")
  expect not passes([])
  expect passes([first, draft("STONE", "LIGHT", "STONE", "THE STONE LIGHT FALLS")])
  expect not passes([first, draft("STONE LIGHT", "FALLS", "STONE", "THE STONE LIGHT LIGHT FALLS")])
}

test "a page takes the answer that suits its tiles, and its nudge comes from that" {
  var second = draft("COLD", "SILVER CLEAR", "COLD", "THE COLD SILVER RINGS")
  expect second.lay_out(tiles("THE RINGS CLEAR SILVER")) is none
  second.answers.push(tiles("RINGS CLEAR THE COLD SILVER"))
  (carried, answer, nudge) = each(
    ("THE SILVER RINGS", "THE COLD SILVER RINGS", "Try RINGS as the verb."),
    ("THE RINGS CLEAR SILVER", "RINGS CLEAR THE COLD SILVER", "Try CLEAR as the verb."),
  )
  page = second.lay_out(tiles(carried)) else panic("no answer")
  expect spell(page.answer) == answer and second.nudge_on(page) == nudge
}
