// Every reading of the sentence, one under another. Choosing one draws its tree.
import widgets/tabs
import ../rules/grammar { Reading }
import ../rules/words { Word }
import ./layout { width }

pub view ReadingList(words: [Word], found: [Reading], shown: Reading, on.select: Reading) {
  <div class="readings">
    <h3>
      {found.size.with_noun("reading", "readings")}
      if found.size > 1 { <small>" Choose one to see its tree."</small> }
    </h3>
    <tabs.Tabs
      id="readings"
      aria-label="Readings"
      is_vertical={true}
      items={found}
      selected={shown}
      on.select={on.select(value)}
    >
      view label(jobs) {
        for at, job in jobs key at {
          <span class="cell job-{job.name}" style.width="{width(words[at], words)}%">
            <b>{words[at].caps()}</b>
            " {job.short} "
          </span>
        }
      }
    </tabs.Tabs>
  </div>
}
