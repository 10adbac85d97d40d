// Bind, from the button to the shelf. The manuscript's pages are judged as the author works, and a
// Bind that's chosen before they all have been waits. It binds the manuscript that it was chosen
// on, or nothing.
import storage
import worker
import ./notices
import ./opening
import ./rules/manuscript { Manuscript }
import ./rules/verdicts { Judged, approve, are_complete, count_up_to_date, next_trial, puzzles_in }
import ./shelving
import ./writing

// The manuscript on which a waiting Bind was chosen. The tab keeps this, so that a reload can say
// that the book wasn't bound.
live chosen =
  storage.slot<Manuscript?>("adjective-eater-binding", none, area: :session, shows_notice: false)

// `is_open` says whether the manuscript is, and `on.bound` comes once its book is on the shelf.
pub helper binder(is_open: Bool, on.bound) {
  var judged = List<Judged>()

  live puzzles = puzzles_in(writing.manuscript)
  live up_to_date = count_up_to_date(@judged, @puzzles)
  live is_stale = @is_waiting and @chosen.value != writing.manuscript

  pub live hands = @judged[..@up_to_date].map(done => done.verdict.hands)
  pub live faulty_page = @judged[..@up_to_date].find_where(done => done.verdict.is_faulty())
  pub live is_judged = are_complete(@judged, @puzzles)
  pub live is_waiting = @chosen.value is not none

  // A page can take seconds, so it's judged in a worker, and again only when its words or marks
  // change, or an earlier page's do.
  task judge_pages {
    run while is_open
    restart on @puzzles

    @judged.truncate(@up_to_date)
    while next_trial(@judged, @puzzles) is some(trial) {
      // If the worker's script can't be loaded, a stall is better than no verdict.
      done = await worker.run(() => trial.judge()) else trial.judge()
      @judged.push(done)
    }
  }

  pub fn bind() {
    cancel.stop()
    @chosen.set(writing.manuscript)
  }

  task finish_once_judged {
    run while is_open and @is_waiting

    await until @is_judged or @is_stale
    written = copy @chosen.value else return

    // Another tab may have made a change that this one hasn't heard of.
    if not @is_stale { writing.read_again() }
    if @is_stale {
      return cancel("The book wasn't bound, since the manuscript changed. Choose Bind again.")
    }

    @chosen.set(none)
    if not approve(@judged, written) { return }
    shelving.add_bound(written)
    opening.open_private(written)
    on.bound()
  }

  // This hears every way of closing the manuscript, even a reload.
  task abandon {
    run while not is_open

    @judged = []
    if @is_waiting {
      cancel("The book wasn't bound, since the manuscript was closed first.")
    }
  }
}

// The next Bind stops this, and so takes its notice down.
action cancel(notice: Text) {
  restart if running

  @chosen.set(none)
  await notices.warn_until_stopped(notice)
}
