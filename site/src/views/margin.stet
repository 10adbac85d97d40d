// The left-hand leaf: where the player is in the book, and what this page asks.
import ../rules/book { Progress }
import ../rules/words { Word }

pub view Margin(progress: Progress) {
  <aside class="margin">
    <h2>{progress.book.title}</h2>
    if progress.page is some(page) {
      <p class="folio" id="folio" tabindex="-1">
        "Page {progress.lines.size + 1} of {progress.book.drafts.size}"
      </p>
      <p class="note">{progress.book.drafts[progress.lines.size].note}</p>
      <dl class="goal">
        <Wanted label="Save" words={page.goal.to_save} class="to-save"/>
        <Wanted label="Lose" words={page.goal.to_lose} class="to-lose"/>
      </dl>
    }
  </aside>
}

view Wanted(label: Str, words: [Word], ...div) {
  <div ...>
    <dt>{label}</dt>
    for word in words { <dd>{word.caps()}</dd> }
  </div>
}
