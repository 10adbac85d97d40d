// Finds the sentences that some tiles can make.
import ./grammar { Stage, start, step }
import ./words { Job, Word }

pub fn sentences(tiles: [Word]) -> List<List<Word>> {
  var found = List<List<Word>>()
  extend([], [start], tiles, edit found)
  found
}

// `stages` are all the places that the grammar could be after `opening`. Most openings have none,
// which saves trying the rest of the tiles in every order.
fn extend(opening: [Word], stages: [Stage], rest: [Word], edit found: List<List<Word>>) {
  if rest.is_empty() and stages.any(stage => stage.can_end()) { found.push(opening) }
  for at, word in rest {
    next = stages.flat_map(stage => Job.all.filter_map(job => step(stage, word, job)))
    if not next.is_empty() {
      extend(opening + [word], next, rest[..at] + rest[at + 1..], edit found)
    }
  }
}
