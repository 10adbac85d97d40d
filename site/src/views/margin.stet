// The left-hand leaf: where the player is in the book, and what this page asks.
import ../rules/book { Progress, carried }
import ../rules/words { Word }
import ./poem { Poem }

pub view Margin(progress: Progress) {
  <aside class="margin">
    <h2>{progress.book.title}</h2>
    if progress.page is some(page) {
      <p class="folio" id="folio" tabindex="-1">
        "Page {progress.lines.size + 1} of {progress.book.drafts.size}"
      </p>
      <p class="note">{progress.book.drafts[progress.lines.size].note}</p>
      <dl class="goal">
        <Wanted label="Save" words={page.goal.to_save} class="to-save"/>
        <Wanted label="Lose" words={page.goal.to_lose} class="to-lose"/>
      </dl>
      if not progress.lines.is_empty() {
        <Poem lines={progress.lines} class="so-far" aria-label="So far"/>
      }
    } else {
      <p class="folio" id="folio" tabindex="-1">"Finished"</p>
      <p class="note">"The worm is full, and these words have come through unbitten."</p>
      <dl class="goal"><Wanted label="Safe" words={carried(progress.lines)} class="to-save"/></dl>
    }
    <p class="small-print">
      "A page earns a star if you win it with no hint and no spoiled dinner."
    </p>
  </aside>
}

view Wanted(label: Str, words: [Word], ...div) {
  <div ...>
    <dt>{label}</dt>
    for word in words { <dd>{word.caps()}</dd> }
  </div>
}
