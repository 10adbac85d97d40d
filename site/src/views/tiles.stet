// The row of tiles, which the player puts in order.
import extra/sortable
import ../rules/page { Page }
import ../rules/words { Word }
import ./layout { width }

// Where each crumb lands, and its radius.
const crumbs = [(48, 2.6), (31, 1.8), (66, 2.2), (40, 1.2), (77, 1.4), (20, 1.3), (57, 1.1)]

pub view Tiles(board: sortable.board<Word, Word>, page: Page, eaten: [Word], is_locked: Bool) {
  <sortable.Column class="tiles" inert={is_locked} board={board} index={0} label="Your sentence">
    view row(word) {
      <Tile word={word} page={page} is_held={board.planned?.id == word} is_eaten={eaten.has(word)}/>
    }
  </sortable.Column>
}

view Tile(word: Word, page: Page, is_held: Bool, is_eaten: Bool) {
  is_precious = page.goal.to_save.has(word)
  is_unwanted = page.goal.to_lose.has(word)

  <div class="slot" style.width="{width(word, page.tiles)}cqw">
    if is_eaten { <Remains word={word} was_precious={is_precious}/> }
    <div
      class="tile"
      class.precious={is_precious}
      class.unwanted={is_unwanted}
      class.held={is_held}
      class.eaten={is_eaten}
    >
      <span class="mark">
        if is_precious { "save" } else if is_unwanted { "lose" }
      </span>
      <span class="word">{word.caps()}</span>
      <span class="jobs">
        for job in word.jobs() { <span class="job-{job.name}">{job.short}</span> }
      </span>
    </div>
  </div>
}

view Remains(word: Word, was_precious: Bool) {
  <div class="remains" class.missed={was_precious}>
    <del>{word.caps()}</del>
    <svg viewBox="0 0 100 20" aria-hidden="true">
      for index, (x, radius) in crumbs key index {
        <circle cx={x} cy={18.0 - radius} r={radius} style.--index={index}/>
      }
    </svg>
  </div>
}
