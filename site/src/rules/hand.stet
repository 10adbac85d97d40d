// A page of a manuscript, and the hands that it can really have. The author supplies no answer, so
// every sentence that a hand can make is tried.
import json { Json }
import ./page { Goal, repeat_in }
import ./search { sentences }
import ./words { Word }
import ./worm { survives, survivors }

pub const most_tiles = 7

pub data Plan {
  fresh: List<Word> = [],
  goal: Goal = Goal { to_save: [], to_lose: [] },
  note: Text = "",
}

Plan is Json

pub type Fault = repeats(Word) | too_many_tiles | nothing_to_save | nothing_to_lose | no_answer

pub type Finding = faulty(Fault) | winnable(answer_count: Int, answer: List<Word>)

// A winning sentence for each page so far.
pub type Route = List<List<Word>>

pub data Hand { tiles: List<Word>, route: Route, finding: Finding }

pub fn Hand.answer(self) -> List<Word>? {
  if @finding is :winnable(_, answer) { answer } else { none }
}

// Each set of survivors that can reach a page, with one route that brings it. The words stay in the
// order that they joined the book, so that a set is listed once.
pub type Ways = Map<List<Word>, Route>

pub fn ways_onto_first_page() -> Ways {
  claim every carried: List<Word> { result.has(carried) == carried.is_empty() }

  var ways: Ways = Map()
  ways[List<Word>()] = []
  ways
}

// A page's hands, and the ways onto the page after it.
pub data Verdict { hands: List<Hand>, onward: Ways }

pub fn Verdict.is_faulty(self) -> Bool { @hands.any(hand => hand.finding is :faulty(_)) }

// The rule for a hand: none of the five faults applies.
pub spec fn is_sound(tiles: [Word], goal: Goal) -> Bool {
  tiles.all_distinct(word => word)
    and tiles.size <= 7
    and (any word in goal.to_save { tiles.has(word) })
    and (any word in goal.to_lose { tiles.has(word) })
    and (any words: List<Word> { wins(words, tiles, goal) })
}

pub spec fn wins(words: [Word], tiles: [Word], goal: Goal) -> Bool {
  is_permutation(words, tiles) and goal.is_won_by(words)
}

pub spec fn left_by(words: [Word], tiles: [Word]) -> [Word] {
  tiles.filter(word => survives(words, word))
}

pub fn Plan.judge(self, ways: Ways) -> Verdict {
  // A page is faulty just when one of its hands is, and otherwise each hand has an answer.
  claim result.is_faulty() == not (every carried, _ in ways { is_sound(carried + @fresh, @goal) })
  claim every carried, _ in ways {
    if is_sound(carried + @fresh, @goal) {
      any hand in result.hands {
        hand.finding is :winnable(_, answer) and wins(answer, carried + @fresh, @goal)
      }
    }
  }

  // What goes on is whatever some win leaves, and nothing else.
  claim every left: List<Word> {
    result.onward.has(left) == any carried, _ in ways { can_leave(carried + @fresh, @goal, left) }
  }

  var hands = List<Hand>(), onward: Ways = Map()
  for carried, route in ways {
    invariant every left: List<Word> {
      onward.has(left) == any done, _ in ways {
        not _rest.has(done) and can_leave(done + @fresh, @goal, left)
      }
    }

    tiles = carried + @fresh
    (finding, found) = examine(tiles, @goal)
    hands.push(Hand { tiles, route, finding })
    spec earlier = onward
    for at, win in found {
      invariant every left: List<Word> {
        onward.has(left) == (earlier.has(left) or any done in found[..at] { done.left == left })
      }

      if not onward.has(win.left) { onward[win.left] = route + [win.sentence] }
    }
  }

  Verdict { hands, onward }
}

pub spec fn can_leave(tiles: [Word], goal: Goal, left: [Word]) -> Bool {
  is_sound(tiles, goal)
    and any words: List<Word> { wins(words, tiles, goal) and left_by(words, tiles) == left }
}

// `left` has the sentence's survivors, in the order of the tiles.
data Win { sentence: List<Word>, left: List<Word> }

fn examine(tiles: [Word], goal: Goal) -> (Finding, List<Win>) {
  claim (result.0 is :faulty(_)) == not is_sound(tiles, goal)
  claim if result.0 is :winnable(_, answer) { wins(answer, tiles, goal) }
  claim every left: List<Word> {
    (any win in result.1 { win.left == left }) == can_leave(tiles, goal, left)
  }

  if plain_fault(tiles, goal) is some(fault) { return (:faulty(fault), []) }
  found = wins_with(tiles, goal)
  first = found.first() else return (:faulty(:no_answer), [])
  (:winnable(found.size, first.sentence), found)
}

// The first fault that can be seen without a search.
fn plain_fault(tiles: [Word], goal: Goal) -> Fault? {
  if repeat_in(tiles) is some(word) { return :repeats(word) }
  if tiles.size > most_tiles { return :too_many_tiles }
  if not goal.to_save.any(word => tiles.has(word)) { return :nothing_to_save }
  if not goal.to_lose.any(word => tiles.has(word)) { return :nothing_to_lose }
  none
}

fn wins_with(tiles: [Word], goal: Goal) -> List<Win> {
  claim every win in result {
    wins(win.sentence, tiles, goal) and win.left == left_by(win.sentence, tiles)
  }

  claim every words: List<Word> {
    if wins(words, tiles, goal) {
      any win in result { win.sentence == words }
    }
  }

  claim if tiles.all_distinct(word => word) { result.all_distinct(win => win.sentence) }

  var found = List<Win>()
  for sentence in sentences(tiles) {
    left = survivors(sentence)
    is_won = sentence.all(
      word => not (if left.has(word) { goal.to_lose.has(word) } else { goal.to_save.has(word) })
    )
    if is_won {
      found.push(Win { sentence, left: tiles.filter(word => left.has(word)) })
    }
  }

  found
}
