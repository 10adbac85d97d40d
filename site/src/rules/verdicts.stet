// Judging a manuscript a page at a time, as it's written. Each verdict names the pages that it's
// about, and only this file can make one, so one that's out of date can't pass for another.
import ./hand { Plan, Verdict, Ways, can_leave, is_sound, ways_onto_first_page }
import ./manuscript { Manuscript, fair_copy_binds_alike, has_no_faulty_hand, only_marks_matter }
import ./words { Word }

// What a verdict depends on, which is everything but the notes.
pub fn puzzles_in(written: Manuscript) -> List<Plan> {
  written.pages.map(page => Plan { ..page, note: "" })
}

// No hand that these ways bring onto the first of these pages is faulty, and nor is any later one.
spec fn all_lead_through(ways: Ways, pages: [Plan]) -> Bool {
  every carried, _ in ways { has_no_faulty_hand(pages, carried) }
}

// A page that's ready to be judged, since the `earlier` ones have been.
pub type Trial { earlier: List<Plan>, page: Plan, ways: Ways }
  // Whether a book that opens with them is faulty depends only on these ways and its other pages.
  claim every pages: List<Plan> {
    if @earlier.is_prefix_of(pages) {
      has_no_faulty_hand(pages, []) == all_lead_through(@ways, pages[@earlier.size..])
    }
  }

// The verdict on the last page of `opening`.
pub type Judged { opening: List<Plan>, pub readonly verdict: Verdict }
  // It holds for every book that opens with those pages, whatever follows them.
  claim every pages: List<Plan> {
    if @opening.is_prefix_of(pages) {
      has_no_faulty_hand(pages, [])
        == (not @verdict.is_faulty() and all_lead_through(@verdict.onward, pages[@opening.size..]))
    }
  }

// It may take seconds.
pub fn Trial.judge(self) -> Judged {
  verdict = @page.judge(@ways)
  opening = @earlier + [@page]
  prove every pages: List<Plan> {
    if opening.is_prefix_of(pages) {
      has_no_faulty_hand(pages, [])
        == (not verdict.is_faulty() and all_lead_through(verdict.onward, pages[opening.size..]))
    }
  } by {
    verdict_leads_on(@page, @ways, verdict.onward, pages[opening.size..])
  }

  Judged { opening, verdict }
}

// The ways lead through a page and those after it just when each hand is sound, and the ways onward
// lead through the rest.
proof fn verdict_leads_on(page: Plan, ways: Ways, onward: Ways, later: [Plan]) {
  require every left: List<Word> {
    onward.has(left) == any carried, _ in ways { can_leave(carried + page.fresh, page.goal, left) }
  }

  claim all_lead_through(ways, [page] + later)
    == ((every carried, _ in ways { is_sound(carried + page.fresh, page.goal) })
      and all_lead_through(onward, later))

  prove every carried, _ in ways {
    tiles = carried + page.fresh
    has_no_faulty_hand([page] + later, carried)
      == (is_sound(tiles, page.goal) and every left: List<Word> {
        if can_leave(tiles, page.goal, left) { has_no_faulty_hand(later, left) }
      })
  }
}

// How many of the first verdicts are about these pages.
pub fn count_up_to_date(judged: [Judged], puzzles: [Plan]) -> Size {
  claim result <= judged.size and result <= puzzles.size
  claim every at in 0..result { judged[at].opening == puzzles[..at + 1] }

  for at, done in judged {
    if at >= puzzles.size or done.opening != puzzles[..at + 1] { return at }
  }

  judged.size
}

// The first page that has no verdict yet. There's none after a faulty one.
pub fn next_trial(judged: [Judged], puzzles: [Plan]) -> Trial? {
  count = count_up_to_date(judged, puzzles)
  page = try puzzles.get(count)
  last = judged[..count].last()
    else return Trial { earlier: [], page, ways: ways_onto_first_page() }

  if last.verdict.is_faulty() { return none }
  Trial { earlier: last.opening, page, ways: last.verdict.onward }
}

// Whether these verdicts are all that the pages need.
pub fn are_complete(judged: [Judged], puzzles: [Plan]) -> Bool {
  count = count_up_to_date(judged, puzzles)
  count == puzzles.size or (judged[..count].last()?.verdict.is_faulty() else false)
}

// Whether these verdicts show that the manuscript binds. Nothing is judged again.
pub fn approve(judged: [Judged], written: Manuscript) -> Bool {
  // This is the harm: a book is shelved, as a fair copy, that fails the check when it's opened.
  claim if result {
    written.checked_book() is not none and written.fair_copy().checked_book() is not none
  }

  // Once the verdicts are in, no sound manuscript is refused.
  claim result == (are_complete(judged, puzzles_in(written)) and written.binds())

  puzzles = puzzles_in(written)
  proof only_marks_matter(puzzles, written.pages, [])
  proof fair_copy_binds_alike(written)
  count = count_up_to_date(judged, puzzles)
  last = judged[..count].last() else return false
  written.first_broken_limit() is none and count == puzzles.size and not last.verdict.is_faulty()
}
