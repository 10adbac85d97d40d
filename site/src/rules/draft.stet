// A page as its author wrote it, and whether a run of them can be played to the end.
import ./grammar { readings }
import ./page { Goal, Page }
import ./words { Word }
import ./worm { survives }

// Which words reach a page depends on the player, so a draft's goal and its answers may name a word
// that isn't there, and it may take several answers to suit every player.
pub data Draft {
  fresh: List<Word>,
  goal: Goal,
  answers: List<List<Word>>,
  note: Text,
  nudge: Text? = none,
}

// Returns none if none of the draft's answers works with these words.
pub fn Draft.lay_out(self, carried: [Word]) -> Page? {
  claim if result is some(page) { page.tiles == carried + @fresh and @sets_goal_of(page) }
  claim (result is not none) == @suits(carried + @fresh)

  tiles = carried + @fresh
  for answer in @answers {
    if @lay_out_with(answer, tiles) is some(page) { return page }
  }

  none
}

fn Draft.lay_out_with(self, answer: [Word], tiles: [Word]) -> Page? {
  claim if result is some(page) { page.tiles == tiles and @sets_goal_of(page) }
  claim (result is not none) == @suits_with(answer, tiles)

  goal = Goal { to_save: among(@goal.to_save, tiles), to_lose: among(@goal.to_lose, tiles) }
  Page.of(tiles, goal, among(answer, tiles))
}

// The first hint. If the author wrote none, it's worked out from the page's answer.
pub fn Draft.nudge_on(self, page: Page) -> Text {
  if @nudge is some(written) { return written }
  found = readings(page.answer)
  verb = page.answer[found[0].find(:verb) else panic("a reading has a verb")].caps()
  if found.size == 1 { return "Try {verb} as the verb." }
  "Look for a sentence with {found.size} readings. In one of them, {verb} is the verb."
}

// The page asks for every word of the draft's goal that's among its tiles, and for no other.
pub spec fn Draft.sets_goal_of(self, page: Page) -> Bool {
  every word: Word {
    page.goal.to_save.has(word) == (@goal.to_save.has(word) and page.tiles.has(word))
      and page.goal.to_lose.has(word) == (@goal.to_lose.has(word) and page.tiles.has(word))
  }
}

fn among(words: [Word], tiles: [Word]) -> List<Word> { words.filter(word => tiles.has(word)) }

pub spec fn Draft.suits(self, tiles: [Word]) -> Bool {
  any answer in @answers { @suits_with(answer, tiles) }
}

// These tiles all differ, there's one to save and one to lose, and this answer wins with them.
pub spec fn Draft.suits_with(self, answer: [Word], tiles: [Word]) -> Bool {
  words = answer.filter(word => tiles.has(word))
  tiles.all_distinct(word => word)
    and (any word in @goal.to_save { tiles.has(word) })
    and (any word in @goal.to_lose { tiles.has(word) })
    and is_permutation(words, tiles)
    and @goal.is_won_by(words)
}

// The first of these pages can be won, and whichever sentence wins it, so can all the rest.
pub spec fn can_be_finished(drafts: [Draft], carried: [Word]) -> Bool {
  draft = drafts.first() else return true
  draft.suits(carried + draft.fresh) and every words: List<Word> {
    if is_permutation(words, carried + draft.fresh) and draft.goal.is_won_by(words) {
      can_be_finished(drafts[1..], words.filter(word => survives(words, word)))
    }
  }
}

// Tries each set of words that could reach each page. That's far fewer than the winning sentences,
// though it may include a set that none of them leaves.
pub fn every_route_works(drafts: [Draft], carried: [Word]) -> Bool {
  claim if result { can_be_finished(drafts, carried) }

  draft = drafts.first() else return true
  page = draft.lay_out(carried) else return false
  outcomes = draft.outcomes(page.tiles)
  for at, left in outcomes {
    invariant every tried in outcomes[..at] { can_be_finished(drafts[1..], tried) }

    if not every_route_works(drafts[1..], left) { return false }
  }

  prove every words: List<Word> {
    if is_permutation(words, carried + draft.fresh) and draft.goal.is_won_by(words) {
      can_be_finished(drafts[1..], words.filter(word => survives(words, word)))
    }
  } by {
    left = page.tiles.filter(word => survives(words, word))
    prove outcomes.has(left)
    order_is_ignored(drafts[1..], left, words.filter(word => survives(words, word)))
  }

  true
}

// What might be left of these tiles after a win. An adjective that the goal doesn't name may go or
// stay.
fn Draft.outcomes(self, tiles: [Word]) -> List<List<Word>> {
  claim every words: List<Word> {
    if @goal.is_won_by(words) and (every word in tiles { words.has(word) }) {
      result.has(tiles.filter(word => survives(words, word)))
    }
  }

  first = tiles.first() else return [[]]
  without = @outcomes(tiles[1..])
  if @goal.to_lose.has(first) { return without }
  kept = without.map(rest => [first] + rest)
  if @goal.to_save.has(first) or not first.can_be(:adjective) { kept } else { kept + without }
}

pub proof fn order_is_ignored(drafts: [Draft], carried: [Word], reordered: [Word]) {
  require is_permutation(reordered, carried), can_be_finished(drafts, carried)
  claim can_be_finished(drafts, reordered)

  if drafts.first() is some(draft) {
    tiles = carried + draft.fresh
    others = reordered + draft.fresh
    prove is_permutation(others, tiles)
    prove every answer in draft.answers {
      if draft.suits_with(answer, tiles) { draft.suits_with(answer, others) }
    } by {
      filter_same(answer, word => tiles.has(word), word => others.has(word))
    }

    prove draft.suits(others)
  }
}
