// The row of tiles, which the player puts in order.
import extra/sortable
import ../rules/page { Page }
import ../rules/words { Word }
import ./layout { width }

pub view Tiles(board: sortable.board<Word, Word>, page: Page) {
  <sortable.Column class="tiles" board={board} index={0} label="Your sentence">
    view row(word) {
      <Tile word={word} page={page} is_held={board.planned?.id == word}/>
    }
  </sortable.Column>
}

view Tile(word: Word, page: Page, is_held: Bool) {
  is_precious = page.goal.to_save.has(word)
  is_unwanted = page.goal.to_lose.has(word)

  <div class="slot" style.width="{width(word, page.tiles)}cqw">
    <div
      class="tile"
      class.precious={is_precious}
      class.unwanted={is_unwanted}
      class.held={is_held}
    >
      <span class="mark">
        if is_precious { "save" } else if is_unwanted { "lose" }
      </span>
      <span class="word">{word.caps()}</span>
      <span class="jobs">
        for job in word.jobs() { <span class="job-{job.name}">{job.short}</span> }
      </span>
    </div>
  </div>
}
