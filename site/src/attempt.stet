// What's kept of a page in progress.
import json { Json }
import ./rules/arrangement { Arrangement }
import ./rules/page { Page }
import ./rules/words { Word, parse, spell }

// `given` is how many words of the answer the last hint gave away, and is none until there's a
// hint.
pub data Attempt { pages_won: Int, order: Text = "", given: Int? = none, is_spoiled: Bool = false }

Attempt is Json

pub type Deed = rearranged | took_hint(given: Int) | spoiled_dinner

// Something that the player did, and the order that it left the tiles in.
pub data Play { deed: Deed, order: List<Word> }

pub fn Attempt.can_earn_star(self) -> Bool { @given is none and not @is_spoiled }

pub fn Attempt.add(edit self, play: Play) {
  // Moving costs nothing, anything else costs the star, and nothing brings it back.
  claim @can_earn_star() == ((old self).can_earn_star() and play.deed == :rearranged)
  claim @given == if play.deed is :took_hint(given) { some(given) } else { old @given }
  claim @order == spell(play.order) and @pages_won == old @pages_won

  @order = spell(play.order)
  match play.deed {
    :rearranged => {}
    :took_hint(given) => @given = given
    :spoiled_dinner => @is_spoiled = true
  }
}

pub fn Attempt.arrangement(self, page: Page) -> Arrangement {
  claim is_permutation(result.words, page.tiles)

  Arrangement.restore(page, parse(@order) else [])
}

// The opening of the answer that hints have given away, if there's been one.
pub fn Attempt.opening(self, page: Page) -> List<Word>? {
  count = try @given

  // The count comes from the browser's storage, so it may not fit this page.
  if 0 <= count <= page.answer.size { page.answer[..count] } else { [] }
}
