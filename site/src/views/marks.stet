// The words that may be on a page of the manuscript, each of which can be marked Save or Lose.
import ../rules/manuscript { Mark }
import ../rules/page { Goal }
import ../rules/words { Word }
import ../writing

pub view Marks(at: Size, words: [Word], goal: Goal) {
  // A mark stays in sight when its word has gone, since it's still a part of the book.
  strays = (goal.to_save + goal.to_lose).filter(word => not words.has(word))

  <ul id="marks-{at}" class="marks" tabindex="-1" aria-label="Marks on page {at + 1}">
    for word in words + strays {
      <li>
        <span class="word">
          <strong>{word.caps()}</strong>
          if strays.has(word) {
            <em>"never on this page"</em>
          } else {
            for job in word.jobs() { <span class="job-{job.name}">{job.short}</span> }
          }
        </span>
        <Toggle at={at} word={word} mark={:save} is_on={goal.to_save.has(word)}/>
        <Toggle at={at} word={word} mark={:lose} is_on={goal.to_lose.has(word)}/>
      </li>
    }
  </ul>
}

view Toggle(at: Size, word: Word, mark: Mark, is_on: Bool) {
  label = if mark == :save { "Save" } else { "Lose" }

  <button
    class="small to-{mark.name}"
    aria-label="{label} {word.caps()} on page {at + 1}"
    aria-pressed={is_on}
    on.click={writing.set_mark(at, word, if is_on { none } else { some(mark) })}
  >
    {label}
  </button>
}
