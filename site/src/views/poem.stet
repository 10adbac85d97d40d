// The sentences that won a book's pages, with the eaten words struck out.
import icons { Icon }
import ../rules/book { Line }
import ../rules/worm { eats }

pub view Poem(lines: [Line], ...ol) {
  <ol class="poem" ...>
    for index, line in lines key index {
      <li>
        <Star is_earned={line.has_star}/>
        <span>
          for at, word in line.words key at {
            if eats(line.words, at) { <del>{word.name}</del> } else { {word.name} }
            " "
          }
        </span>
      </li>
    }
  </ol>
}

view Star(is_earned: Bool) {
  <span
    class="star"
    class.earned={is_earned}
    role="img"
    aria-label={if is_earned { "Star" } else { "No star" }}
  >
    <Icon name={icons.star}/>
  </span>
}
