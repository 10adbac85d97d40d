// A book as a player writes it, and how that becomes one that can be played.
import codec
import json { Json }
import sha256
import unicode
import ./book { Book }
import ./draft { Draft, can_be_finished, order_is_ignored }
import ./hand { Plan, Ways, can_leave, is_sound, left_by, ways_onto_first_page, wins }
import ./page { Goal }
import ./words { Word }
import ./worm { survives }

// Characters are counted as code points, which no later version of Unicode can change.
pub const longest_title = 40
pub const longest_note = 200
pub const most_pages = 8

// It may be unfinished, so nothing here limits it.
pub data Manuscript { title: Text = "", pages: List<Plan> = [Plan {}] }

Manuscript is Json { is_saved = true }

pub fn Manuscript.add_page(edit self) {
  if @pages.size < most_pages { @pages.push(Plan {}) }
}

// This and the next three do nothing if there's no such page, as when another tab has removed it.
pub fn Manuscript.remove_page(edit self, at: Size) {
  if at < @pages.size and @pages.size > 1 { _ = @pages.remove(at) }
}

pub fn Manuscript.set_note(edit self, at: Size, note: Str) {
  if at < @pages.size { @pages[at].note = note }
}

// A word that's taken off the page takes its mark with it, unless an earlier page may send it here.
pub fn Manuscript.set_fresh(edit self, at: Size, words: [Word]) {
  if at >= @pages.size { return }
  dropped = replace(edit @pages[at].fresh, words)
  left = @words_for(at)
  for word in dropped {
    if not left.has(word) { @set_mark(at, word, none) }
  }
}

pub type Mark = save | lose

pub fn Manuscript.set_mark(edit self, at: Size, word: Word, mark: Mark?) {
  if at >= @pages.size { return }
  edit goal = @pages[at].goal
  goal.to_save.retain(other => other != word)
  goal.to_lose.retain(other => other != word)
  if mark == :save { goal.to_save.push(word) }
  if mark == :lose { goal.to_lose.push(word) }
}

// The words that may be on a page, as far as can be told without a search. So the author can mark
// them at once, and on a page that can't be judged yet.
pub fn Manuscript.words_for(self, at: Size) -> List<Word> {
  var words = List<Word>()
  for earlier, page in @pages[..=at] {
    for word in page.fresh {
      if not words.has(word) { words.push(word) }
    }

    if earlier < at { words.retain(word => not page.goal.to_lose.has(word)) }
  }

  words
}

// A limit that a manuscript doesn't keep. `at` is the position of a page.
pub type BrokenLimit =
  | no_title
  | long_title
  | page_count
  | long_note(at: Size)
  | marked_twice(at: Size)

pub fn Manuscript.trimmed_title(self) -> Text { unicode.trim(@title) }

pub spec fn Manuscript.keeps_limits(self) -> Bool {
  1 <= @trimmed_title().char_count() <= 40 and 1 <= @pages.size <= 8 and every page in @pages {
    page.note.char_count() <= 200
      and every word in page.goal.to_save { not page.goal.to_lose.has(word) }
  }
}

pub fn Manuscript.first_broken_limit(self) -> BrokenLimit? {
  claim (result is none) == @keeps_limits()

  length = @trimmed_title().char_count()
  if length == 0 { return :no_title }
  if length > longest_title { return :long_title }
  if not (1 <= @pages.size <= most_pages) { return :page_count }
  for at, page in @pages {
    if page.note.char_count() > longest_note { return :long_note(at) }
    if page.goal.to_save.any(word => page.goal.to_lose.has(word)) { return :marked_twice(at) }
  }

  none
}

// Two manuscripts are the same book when their fair copies are equal. Spaces round the title make
// no difference, and nor does the order that the marks were made in.
pub fn Manuscript.fair_copy(self) -> Manuscript {
  Manuscript {
    title: @trimmed_title(),
    pages: @pages.map(page => Plan { ..page, goal: in_order(page.goal) }),
  }
}

spec fn have_same_marks(a: Goal, b: Goal) -> Bool {
  every word: Word {
    a.to_save.has(word) == b.to_save.has(word) and a.to_lose.has(word) == b.to_lose.has(word)
  }
}

fn in_order(goal: Goal) -> Goal {
  claim have_same_marks(result, goal)

  Goal {
    to_save: Word.all.filter(word => goal.to_save.has(word)),
    to_lose: Word.all.filter(word => goal.to_lose.has(word)),
  }
}

const id_prefix = "private-"

pub fn is_private(book_id: Str) -> Bool { book_id.starts_with(id_prefix) }

// A place is saved under this, so it has to be the same in every later version.
pub fn Manuscript.book_id(self) -> Text {
  id_prefix + codec.hex(sha256.sha256(json.encode(@fair_copy())))
}

// None of these pages has a faulty hand, whichever sentences win those before it.
pub spec fn has_no_faulty_hand(pages: [Plan], carried: [Word]) -> Bool {
  page = pages.first() else return true
  tiles = carried + page.fresh
  is_sound(tiles, page.goal) and every words: List<Word> {
    if wins(words, tiles, page.goal) { has_no_faulty_hand(pages[1..], left_by(words, tiles)) }
  }
}

// What Bind asks of a manuscript.
pub spec fn Manuscript.binds(self) -> Bool { @keeps_limits() and has_no_faulty_hand(@pages, []) }

// The check that a private book has to pass before it's played. It returns none if a limit
// isn't kept, or if some hand is faulty. It may take seconds.
pub fn Manuscript.checked_book(self) -> Book? {
  claim (result is not none) == (@keeps_limits() and has_no_faulty_hand(@pages, []))

  // It's the book that was written.
  claim if result is some(book) {
    book.id == @book_id()
      and book.title == @trimmed_title()
      and book.drafts.size == @pages.size
      and every at in 0..@pages.size {
        (draft, page) = (book.drafts[at], @pages[at])
        draft.fresh == page.fresh
          and draft.note == page.note
          and have_same_marks(draft.goal, page.goal)
      }
  }

  if @first_broken_limit() is not none { return none }
  fair = @fair_copy()
  proof only_marks_matter(fair.pages, @pages, [])
  Book(@book_id(), fair.title, try draft_pages(fair.pages, ways_onto_first_page()))
}

// Gives each page an answer for each of its hands.
fn draft_pages(pages: [Plan], ways: Ways) -> List<Draft>? {
  claim (result is not none) == (every carried, _ in ways { has_no_faulty_hand(pages, carried) })
  claim if result is some(drafts) {
    every carried, _ in ways { can_be_finished(drafts, carried) }
  }

  claim if result is some(drafts) {
    drafts.size == pages.size and every at in 0..pages.size {
      drafts[at].fresh == pages[at].fresh
        and drafts[at].goal == pages[at].goal
        and drafts[at].note == pages[at].note
    }
  }

  page = pages.first() else return []
  verdict = page.judge(ways)
  if verdict.is_faulty() { return none }
  answers = verdict.hands.filter_map(hand => hand.answer())
  draft = Draft { fresh: page.fresh, goal: page.goal, answers, note: page.note }
  later = try draft_pages(pages[1..], verdict.onward)
  prove every carried, _ in ways {
    has_no_faulty_hand(pages, carried) and can_be_finished([draft] + later, carried)
  } by {
    tiles = carried + page.fresh
    prove every words: List<Word> {
      if wins(words, tiles, page.goal) { verdict.onward.has(left_by(words, tiles)) }
    }

    sound_page_leads_on(draft, later, carried)
  }

  [draft] + later
}

proof fn sound_page_leads_on(draft: Draft, later: [Draft], carried: [Word]) {
  spec tiles = carried + draft.fresh

  require is_sound(tiles, draft.goal)
  require any answer in draft.answers { wins(answer, tiles, draft.goal) }
  require every words: List<Word> {
    if wins(words, tiles, draft.goal) { can_be_finished(later, left_by(words, tiles)) }
  }

  claim can_be_finished([draft] + later, carried)

  prove every answer in draft.answers {
    if wins(answer, tiles, draft.goal) { draft.suits_with(answer, tiles) }
  }

  prove every words: List<Word> {
    if wins(words, tiles, draft.goal) {
      can_be_finished(later, words.filter(word => survives(words, word)))
    }
  } by {
    order_is_ignored(later, left_by(words, tiles), words.filter(word => survives(words, word)))
  }

  prove ([draft] + later)[1..] == later
}

pub proof fn only_marks_matter(pages: [Plan], others: [Plan], carried: [Word]) {
  require pages.size == others.size
  require every at in 0..pages.size {
    pages[at].fresh == others[at].fresh and have_same_marks(pages[at].goal, others[at].goal)
  }

  claim has_no_faulty_hand(pages, carried) == has_no_faulty_hand(others, carried)

  if pages.first() is some(page) {
    tiles = carried + page.fresh
    prove every words: List<Word> {
      wins(words, tiles, page.goal) == wins(words, tiles, others[0].goal)
    }

    prove is_sound(tiles, page.goal) == is_sound(tiles, others[0].goal)
    prove every words: List<Word> {
      has_no_faulty_hand(pages[1..], left_by(words, tiles))
        == has_no_faulty_hand(others[1..], left_by(words, tiles))
    } by {
      only_marks_matter(pages[1..], others[1..], left_by(words, tiles))
    }
  }
}

// The shelf holds a fair copy, and that's what is checked when the book is opened from there.
pub proof fn fair_copy_binds_alike(written: Manuscript) {
  claim written.fair_copy().binds() == written.binds()

  only_marks_matter(written.fair_copy().pages, written.pages, [])
}
