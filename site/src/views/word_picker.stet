// A page's new words, which are chosen from the dictionary.
import widgets/combobox { Option }
import ../glossary { explain }
import ../rules/words { Word }
import ../writing

fn option_for(word: Word) -> Option { Option { value: word.name, label: word.caps() } }

fn word_in(option: Option) -> Word {
  Word.from_name(option.value) else panic("every option is in the dictionary")
}

pub view WordPicker(at: Size, words: [Word]) {
  var typed = ""
  live offered = Word.all.filter(word => word.name.starts_with(@typed.trim().lower_ascii()))

  <div class="picker">
    <label for="new-words-{at}">"New words"</label>
    <combobox.MultiSelect
      id="new-words-{at}"
      aria-label="New words on page {at + 1}"
      placeholder="Add…"
      autocapitalize="none"
      chosen={words.map(word => option_for(word))}
      options={@offered.map(word => option_for(word))}
      no_options="No other word in the dictionary begins that way."
      on.search={@typed = value}
      on.change={writing.set_fresh(at, value.map(option => word_in(option)))}
    >
      view row(option) { <Entry word={word_in(option)}/> }
    </combobox.MultiSelect>
  </div>
}

view Entry(word: Word) {
  <div class="entry">
    <strong>{word.caps()}</strong>
    for job in word.jobs() {
      " " <span class="job-{job.name}">{explain(word, job)}</span>
    }
  </div>
}
