// A saved place is only an edition's number and some sentences, so it depends on the press printing
// what it printed before, and on those sentences still winning. If one of these tests fails, the
// change would lose players' places. Don't just write the new answers into golden/.
import ./attempt { Deed }
import ./glossary { explain }
import ./rules/library { books }
import ./rules/press { print_edition, stock }
import ./rules/search { sentences }
import ./rules/words { Word }

const golden_dealt_words: Str = embed "golden/dealt_words.txt"
const golden_undealt_words: Str = embed "golden/undealt_words.txt"
const golden_books: Str = embed "golden/books.txt"

const pinned_editions: List<Int> = List.filled_by(20, at => at + 1) + [100, 1000, 65_536, 1_000_000]

fn entry(word: Word) -> Text {
  "{word.caps()}: {word.jobs().map(job => explain(word, job)).join("; ")}"
}

// The press deals by position, so even a new word or a new order reprints every edition.
test "the press's words are the ones that the editions were printed from" {
  expect stock.map(word => entry(word)) == golden_dealt_words.lines().map(line => Text(line))
}

// A private book's id is worked out from its marks, in the dictionary's order.
test "the dictionary has the press's words in the press's order" {
  expect Word.all.filter(word => stock.has(word)) == stock
}

test "the words that the press doesn't deal have the jobs that private books were bound with" {
  undealt = Word.all.filter(word => not stock.has(word))
  expect undealt.map(word => entry(word)) == golden_undealt_words.lines().map(line => Text(line))
}

// Plays a book by its own answers, and describes each page.
fn contents(book: Book) -> List<Text> {
  var progress = Progress(book), pages = List<Text>()
  while progress.page is some(page) {
    winners = sentences(page.tiles).count(words => page.goal.is_met_by(words))
    goal = "save {spell(page.goal.to_save)} | lose {spell(page.goal.to_lose)}"
    pages.push("{book.id} | {spell(page.tiles)} | {goal} | {spell(page.answer)} | 1 of {winners}")
    answer = copy page.answer
    if not progress.turn(Line { words: answer, has_star: true }) { panic("the answer loses") }
  }

  pages
}

fn expect_unchanged(book: Book) {
  pinned = golden_books.lines().filter(line => line.starts_with("{book.id} |"))
  expect contents(book) == pinned.map(line => Text(line))
}

test "a written book holds what it always has" { expect_unchanged(books[each(0..books.size)]) }

test "an edition holds what it always has" {
  set_time_limit(120s)
  expect_unchanged(print_edition(pinned_editions[each(0..pinned_editions.size)]))
}

test "a place that's kept comes back with its stars, and leaves the other books alone" (
  stars: [Bool],
) {
  var saved = Saved {}, places = List<Progress>()
  for book in books {
    var progress = Progress(book)
    for has_star in stars {
      answer = copy (progress.page else break).answer
      expect progress.turn(Line { words: answer, has_star })
    }

    saved.keep(progress)
    places.push(progress)
  }

  read_back = json.decode<Saved>(json.encode(saved))
  expect books.map(book => read_back.progress_in(book)) == places
}

type Event = shuffle | hint | spoil_dinner | win | start_again | catch_up

// The tabs never hear of each other's saves unless they catch up, and always ask for the star.
test "a page has its star just when it was won without a slip, however stale the tabs are" (
  events: List<(Bool, Event)>,
) {
  book = books[0]
  var saved = Saved {}, tabs = [Progress(book), Progress(book)]
  var stars = List<Bool>(), has_slipped = false
  for (is_first, event) in events {
    edit tab = tabs[if is_first { 0 } else { 1 }]
    is_current = tab == saved.progress_in(book)
    match (event, copy tab.page) {
      (:shuffle, some(page)) => saved.record(tab, Play { deed: :rearranged, order: page.tiles })
      (:hint | :spoil_dinner, some(page)) => {
        deed: Deed = if event == :hint { :took_hint(0) } else { :spoiled_dinner }
        saved.record(tab, Play { deed, order: page.tiles })
        if is_current { has_slipped = true }
      }
      (:win, some(page)) if is_current => {
        expect tab.turn(Line { words: page.answer, has_star: true })
        saved.keep(tab)
        stars.push(not has_slipped)
        has_slipped = false
      }
      (:start_again, none) => {
        saved.rub_out(book)
        stars = []
        has_slipped = false
      }
      else => tab = saved.progress_in(book)
    }

    saved = json.decode<Saved>(json.encode(saved))
    place = saved.progress_in(book)
    expect place.lines.map(line => line.has_star) == stars
    expect saved.attempt_at(place).can_earn_star() == not has_slipped
  }
}

test "the back numbers are newest first, and each is listed once" {
  expect Saved {}.back_numbers() == []
  expect Saved { edition: 4 }.back_numbers() == [3, 2, 1]

  // This press has gone round from its last edition to its first, and on to its third.
  var saved = Saved { edition: 3 }
  for id in ["edition-2", "edition-999999", "light", "edition-3", "edition-1000000", "edition-07"] {
    saved.bookmarks[id] = []
  }

  expect saved.back_numbers() == [2, 1, 1_000_000, 999_999]
}
