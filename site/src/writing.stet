// The manuscript. It's saved apart from the player's places, so that typing doesn't write those,
// and moving a tile doesn't write this.
import storage
import ./notices
import ./rules/hand { Plan }
import ./rules/manuscript { Manuscript, Mark }
import ./rules/words { Word }

live slot = storage.slot("adjective-eater-manuscript", Manuscript {})

// This doesn't wait for the manuscript to be opened, since "Edit a copy" saves over it first.
live damage = notices.damage_report("manuscript", @slot.is_unreadable)

pub live manuscript = @slot.value

pub fn read_again() { @slot.read_again() }

// Whether there's work in the manuscript that a copy of this book would overwrite.
pub fn would_lose_work(book: Manuscript) -> Bool {
  @slot.read_again()
  work = @manuscript.fair_copy()
  work != book and not (work.title.is_empty() and work.pages.all(page => page == Plan {}))
}

pub fn start_from(book: Manuscript) { @slot.set(book) }

pub fn set_title(title: Str) { @slot.change(it => it.title = title) }

pub fn add_page() { @slot.change(it => it.add_page()) }

pub fn remove_page(at: Size) { @slot.change(it => it.remove_page(at)) }

pub fn set_note(at: Size, note: Str) { @slot.change(it => it.set_note(at, note)) }

pub fn set_fresh(at: Size, words: [Word]) { @slot.change(it => it.set_fresh(at, words)) }

pub fn set_mark(at: Size, word: Word, mark: Mark?) {
  @slot.change(it => it.set_mark(at, word, mark))
}
