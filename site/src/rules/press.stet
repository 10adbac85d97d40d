// The press prints new books. It deals some tiles, tries every sentence that they make, and asks
// for the dinner that's hardest to arrange.
import random { Rng }
import ./book { Book, UncheckedBook }
import ./draft { Draft }
import ./grammar { readings }
import ./page { Goal }
import ./search { sentences }
import ./words { Word }
import ./worm { survivors }

const tiles_on_each_page = [5, 6, 6, 7, 7]
pub const edition_pages = tiles_on_each_page.size
const most_eaten = 2
const most_deals = 50

// The words that the press deals. It picks them by position, so adding one here, or moving one,
// would reprint every edition and lose players' places. The dictionary can grow without this.
pub const stock: List<Word> = [
  :the, :my, :bears, :blind, :boats, :brave, :calm, :clear, :cold, :dark, :deep, :dreams, :dry,
  :empty, :falls, :fast, :felt, :flies, :free, :giant, :glass, :gold, :grave, :green, :guards,
  :hollow, :iron, :leaves, :left, :light, :lost, :man, :near, :old, :open, :paper, :past, :quiet,
  :rings, :rocks, :rose, :round, :sails, :salt, :secret, :ships, :silver, :slow, :stars, :still,
  :stone, :tame, :turns, :warm, :waves, :wild,
]

const edible = stock.filter(word => word.can_be(:adjective))

// A book begins with one of these, so that there's always a noun or a verb to build on.
const staples =
  stock.filter(word => word.can_be(:noun) and word.can_be(:verb) and not word.can_be(:adjective))

const id_prefix = "edition-"

// A place is saved under this, so it has to be the same in every later version.
pub fn edition_id(number: Int) -> Text { "{id_prefix}{number}" }

// The number of the edition with this id, if there is one.
pub fn number_in_id(id: Str) -> Int? {
  number = try id.strip_prefix(id_prefix)?.to_int()
  if id == edition_id(number) { number } else { none }
}

pub fn edition_title(number: Int) -> Text { "Edition No. {number}" }

// The same number always gives the same book.
pub fn print_edition(number: Int) -> Book {
  claim result.drafts.size == 5

  // A place is saved under its book's id, so no two editions may share one.
  claim result.id == "edition-{number}"

  // If the deals go so badly that they don't make a whole book, the press begins again.
  var dice = random.new(number)
  loop {
    if deal_book(number, edit dice) is some(book) { return book }
  }
}

fn deal_book(number: Int, edit dice: Rng) -> Book? {
  claim if result is some(book) { book.drafts.size == 5 and book.id == "edition-{number}" }

  var drafts = List<Draft>(), carried = List<Word>(), unused = edible
  for size in tiles_on_each_page {
    draft = try deal_page(carried, size, unused, edit dice)
    carried = survivors(draft.answers[0])
    unused.retain(word => not draft.fresh.has(word))
    drafts.push(draft)
  }

  UncheckedBook { id: edition_id(number), title: edition_title(number), drafts }.checked_book()
}

fn deal_page(carried: [Word], size: Int, unused: [Word], edit dice: Rng) -> Draft? {
  for _ in 0..most_deals {
    var fresh: List<Word> = if carried.is_empty() {
      [:the, staples[dice.below(staples.size)]]
    } else {
      []
    }

    fresh.append(dice.sample(unused, size - carried.size - fresh.size))
    if hardest_draft(carried, fresh) is some(draft) { return draft }
  }

  none
}

// Every word that could be eaten is in the goal, so the same words survive whichever way it's won.
fn hardest_draft(carried: [Word], fresh: [Word]) -> Draft? {
  tiles = carried + fresh
  var answers = Map<List<Word>, List<List<Word>>>()
  for words in sentences(tiles) {
    left = survivors(words)
    answers.get_or_insert(tiles.filter(word => not left.has(word)), []).push(words)
  }

  fair = answers.keys().filter(eaten => is_fair(goal_for(eaten, tiles), tiles))
  eaten = try fair.min_by(it => ease(answers[it]))
  Draft {
    fresh,
    goal: goal_for(eaten, tiles),
    answers: [answers[eaten][0]],
    note: note(carried, fresh),
  }
}

// A page is hardest if it can only be won by an ambiguous sentence, and then if it has few answers.
fn ease(answers: [List<Word>]) -> (Bool, Int) {
  (answers.any(words => readings(words).size == 1), answers.size)
}

fn goal_for(eaten: [Word], tiles: [Word]) -> Goal {
  Goal {
    to_save: tiles.filter(word => word.can_be(:adjective) and not eaten.has(word)),
    to_lose: eaten,
  }
}

fn is_fair(goal: Goal, tiles: [Word]) -> Bool {
  not goal.to_save.is_empty() and 1 <= goal.to_lose.size <= most_eaten and not goal.is_met_by(tiles)
}

fn note(carried: [Word], fresh: [Word]) -> Text {
  if carried.is_empty() {
    return "The ink is still wet. The press can't promise that this will make sense, only that it can be done."
  }

  "New on this page: {fresh.map(word => word.caps()).join(", ")}."
}
