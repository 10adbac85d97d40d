// A Bind that's waiting for the last page to be judged. It binds the manuscript that it was chosen
// on, or nothing.
import storage
import ./notices
import ./opening
import ./rules/manuscript { Manuscript }
import ./shelving
import ./writing

// The tab keeps this, so that a reload can say that the book wasn't bound.
live slot =
  storage.slot<Manuscript?>("adjective-eater-binding", none, area: :session, shows_notice: false)

pub live is_waiting = @slot.value is not none
pub live is_stale = @is_waiting and @slot.value != writing.manuscript

pub fn begin() {
  cancel.stop()
  @slot.set(writing.manuscript)
}

// Ends the wait, and returns whether the book is bound.
pub fn finish(is_sound: Bool) -> Bool {
  chosen = copy @slot.value else return false

  // Another tab may have made a change that this one hasn't heard of.
  if not @is_stale { writing.read_again() }
  if @is_stale {
    cancel("The book wasn't bound, since the manuscript changed. Choose Bind again.")
    return false
  }

  @slot.set(none)
  if is_sound {
    shelving.add(chosen)
    opening.open_private(chosen)
  }

  is_sound
}

pub fn abandon() {
  if @is_waiting {
    cancel("The book wasn't bound, since the manuscript was closed first.")
  }
}

// The next Bind stops this, and so takes its notice down.
action cancel(notice: Text) {
  restart if running

  @slot.set(none)
  await notices.warn_until_stopped(notice)
}
