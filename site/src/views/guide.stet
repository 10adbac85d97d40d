// How to play, the whole of the grammar, and what the dictionary says of this page's words.
import widgets/dialog
import ../glossary { explain }
import ../rules/words { Word }

pub view Guide(words: [Word], on.close) {
  <dialog.Dialog class="guide" aria-label="Rules and grammar" on.close={on.close()}>
    <header>
      <h2>"Rules and grammar"</h2>
      <button class="ghost" on.click={on.close()}>"Close"</button>
    </header>
    <div class="columns">
      <section><HowToPlay/><Grammar/></section>
      if not words.is_empty() { <section><Glossary words={words}/></section> }
    </div>
  </dialog.Dialog>
}

view HowToPlay() {
  <h3>"How to play"</h3>
  <p>
    "Make a sentence from all the tiles. Drag one, or tap it and then its new place, or lift it "
    "with Space and move it with the arrow keys."
  </p>
  <p>
    "The worm eats a word only if it's an adjective in " <em>"every"</em> " reading. Save the gold "
    "tiles and lose the gray ones. Whatever survives goes on to the next page."
  </p>
}

view Grammar() {
  <h3>"All the grammar that the worm knows"</h3>
  <ul>
    <li>"A sentence is a subject and then a predicate. It needn't make sense."</li>
    <li>"A noun phrase is perhaps a determiner, then any adjectives, then a noun."</li>
    <li>"A prepositional phrase is a preposition and then a noun phrase."</li>
    <li>"A subject is a noun phrase, and then any prepositional phrases."</li>
    <li>
      "A predicate is perhaps an adverb, then a verb that agrees with the subject, then the object "
      "or adjective that it takes, and then any adverbs and prepositional phrases."
    </li>
  </ul>
}

view Glossary(words: [Word]) {
  <h3>"The words on this page"</h3>
  <dl class="glossary">
    for word in words.sorted_by(word => word.name) {
      <div>
        <dt>{word.caps()}</dt>
        for job in word.jobs() { <dd class="job-{job.name}">{explain(word, job)}</dd> }
      </div>
    }
  </dl>
}
