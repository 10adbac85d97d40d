// Judges the manuscript's pages as the author works. A page can take seconds, so that's done in a
// worker, and a page is judged again only when its words or marks change, or an earlier page's do.
import worker
import ./rules/hand { Plan, Verdict, ways_onto_first_page }

data Judged { page: Plan, verdict: Verdict }

pub helper proofreader(pages: [Plan]) {
  var judged = List<Judged>()

  live puzzles = pages.map(page => Plan { ..page, note: "" })

  // How many of the verdicts are about the pages as they are now.
  live up_to_date = count_matching(@judged, @puzzles)

  // The position of the first page with a faulty hand, if one has been found.
  pub live faulty_page = @judged[..@up_to_date].find_where(done => done.verdict.is_faulty())
  pub live is_done = @faulty_page is not none or @up_to_date == pages.size
  pub live hands = @judged[..@up_to_date].map(done => done.verdict.hands)

  task judge_pages {
    restart on @puzzles

    @judged.truncate(@up_to_date)
    while not @is_done {
      page = copy @puzzles[@judged.size]
      ways = @judged.last()?.verdict.onward else ways_onto_first_page()

      // If the worker's script can't be loaded, a stall is better than no verdict.
      verdict = await worker.run(() => page.judge(ways)) else page.judge(ways)
      @judged.push(Judged { page, verdict })
    }
  }
}

fn count_matching(judged: [Judged], pages: [Plan]) -> Size {
  for at, done in judged {
    if pages.get(at) != done.page { return at }
  }

  judged.size
}
