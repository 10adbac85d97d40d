// Where the worm is, how it looks and what it says, in each phase of a dinner.
import ../dinner { Phase }
import ../remarks
import ../rules/grammar { readings }
import ../rules/page { Page }
import ../rules/words { Word }
import ../rules/worm { eats }
import ./bookworm { Bookworm, Mood }
import ./layout { center }

const resting_x = 30.0

pub view Diner(phase: Phase, words: [Word], page: Page, meals: Int) {
  (x, speech) = match phase {
    :arranging => (resting_x, remarks.before_dinner(words))
    :crawling(at) | :tasting(at) => (center(words, at), remarks.on_tasting(words, at))
    :dined => (center(words, words.size - 1), remarks.after_dinner(words, page.goal))
  }

  mood: Mood = match phase {
    :arranging => if readings(words).is_empty() { :doubtful } else { :waiting }
    :crawling(_) => :crawling
    :tasting(at) => if eats(words, at) { :chewing } else { :doubtful }
    :dined => if page.goal.is_met_by(words) { :pleased } else { :sorry }
  }

  <Bookworm x={x} is_resting={phase == :arranging} mood={mood} meals={meals} speech={speech}/>
}
