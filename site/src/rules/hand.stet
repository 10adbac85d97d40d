// A page of a manuscript, and the hands that it can really have. The author supplies no answer, so
// every sentence that a hand can make is tried.
import json { Json }
import ./page { Goal, repeat_in }
import ./search { sentences }
import ./words { Word }
import ./worm { survivors }

pub const most_tiles = 7

pub data Plan {
  fresh: List<Word> = [],
  goal: Goal = Goal { to_save: [], to_lose: [] },
  note: Text = "",
}

Plan is Json

pub type Fault = repeats(Word) | too_many_tiles | nothing_to_save | nothing_to_lose | no_answer

pub type Finding = faulty(Fault) | winnable(answer_count: Int, answer: List<Word>)

// A winning sentence for each page so far.
pub type Route = List<List<Word>>

pub data Hand { tiles: List<Word>, route: Route, finding: Finding }

pub fn Hand.answer(self) -> List<Word>? {
  if @finding is :winnable(_, answer) { answer } else { none }
}

// Each set of survivors that can reach a page, with one route that brings it. The words stay in the
// order that they joined the book, so that a set is listed once.
pub type Ways = Map<List<Word>, Route>

pub fn ways_onto_first_page() -> Ways {
  var ways: Ways = Map()
  ways[List<Word>()] = []
  ways
}

// A page's hands, and the ways onto the page after it.
pub data Verdict { hands: List<Hand>, onward: Ways }

pub fn Verdict.is_faulty(self) -> Bool { @hands.any(hand => hand.finding is :faulty(_)) }

pub fn Plan.judge(self, ways: Ways) -> Verdict {
  var hands = List<Hand>(), onward: Ways = Map()
  for carried, route in ways {
    tiles = carried + @fresh
    (finding, wins) = examine(tiles, @goal)
    hands.push(Hand { tiles, route, finding })
    for win in wins {
      if not onward.has(win.left) { onward[win.left] = route + [win.sentence] }
    }
  }

  Verdict { hands, onward }
}

// `left` has the sentence's survivors, in the order of the tiles.
data Win { sentence: List<Word>, left: List<Word> }

fn examine(tiles: [Word], goal: Goal) -> (Finding, List<Win>) {
  if plain_fault(tiles, goal) is some(fault) { return (:faulty(fault), []) }
  wins = wins_with(tiles, goal)
  first = wins.first() else return (:faulty(:no_answer), [])
  (:winnable(wins.size, first.sentence), wins)
}

// The first fault that can be seen without a search.
fn plain_fault(tiles: [Word], goal: Goal) -> Fault? {
  if repeat_in(tiles) is some(word) { return :repeats(word) }
  if tiles.size > most_tiles { return :too_many_tiles }
  if not goal.to_save.any(word => tiles.has(word)) { return :nothing_to_save }
  if not goal.to_lose.any(word => tiles.has(word)) { return :nothing_to_lose }
  none
}

fn wins_with(tiles: [Word], goal: Goal) -> List<Win> {
  var wins = List<Win>()
  for sentence in sentences(tiles) {
    left = survivors(sentence)
    is_won = sentence.all(
      word => not (if left.has(word) { goal.to_lose.has(word) } else { goal.to_save.has(word) })
    )
    if is_won {
      wins.push(Win { sentence, left: tiles.filter(word => left.has(word)) })
    }
  }

  wins
}
