// How far the player has got in a book, as the shelf says it.

// `stars` says whether each page that's been won has its star.
pub fn standing(stars: [Bool], pages: Int) -> Text {
  if stars.is_empty() { return pages.with_noun("page", "pages") }
  if stars.size < pages { return "On page {stars.size + 1} of {pages}" }
  earned = stars[..pages].count(has_star => has_star)
  "Finished, with {earned} of {pages.with_noun("star", "stars")}"
}
