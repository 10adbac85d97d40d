import ../saved { Edition }
import ./arrangement { Arrangement }
import ./book { Line, Progress }
import ./routes { ways_onto_each_page }

test "an edition has five pages, each of which can be won" {
  set_time_limit(120s)
  var progress = Progress(print_edition(each(1..=40)))
  var sizes = List<Int>()
  while progress.page is some(page) {
    sizes.push(Set.of(page.tiles).size)

    // This is why it doesn't matter which winning sentence the player finds.
    named = page.goal.to_save + page.goal.to_lose
    expect page.tiles.all(word => named.has(word) == word.can_be(:adjective))
    answer = copy page.answer
    expect progress.turn(Line { words: answer, has_star: true })
  }

  expect sizes == [5, 6, 6, 7, 7]
}

test "an edition is the same each time it's printed, and differs from the next" {
  expect print_edition(7) == print_edition(7)
  expect print_edition(7).drafts != print_edition(8).drafts
}

test "no page of an edition begins solved, whichever winning sentences came before it" {
  set_time_limit(120s)
  ways = [1, 2, 3, 1_000_000].flat_map(number => ways_onto_each_page(print_edition(number)))
  expect ways.size == 20 and ways.any(pages => pages.size > 1)
  for page in ways.flat_map(it => it) { expect not page.goal.is_met_by(Arrangement(page).words) }
}

// The press would go on dealing for ever if its books never passed their check.
test "an edition's first deal makes a whole book" (number: Edition) {
  set_time_limit(120s)
  var dice = random.new(number)
  expect deal_book(number, edit dice)?.title == "Edition No. {number}"
}
