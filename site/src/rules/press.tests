import ./book { Line, Progress }

test "an edition has five pages, each of which can be won" {
  set_time_limit(120s)
  var progress = Progress(print_edition(each(1..=40)))
  var sizes = List<Int>()
  while progress.page is some(page) {
    sizes.push(Set.of(page.tiles).size)

    // This is why it doesn't matter which winning sentence the player finds.
    named = page.goal.to_save + page.goal.to_lose
    expect page.tiles.all(word => named.has(word) == word.can_be(:adjective))
    answer = copy page.answer
    expect progress.turn(Line { words: answer, has_star: true })
  }

  expect sizes == [5, 6, 6, 7, 7]
}

test "an edition is the same each time it's printed, and differs from the next" {
  expect print_edition(7) == print_edition(7)
  expect print_edition(7).drafts != print_edition(8).drafts
}
