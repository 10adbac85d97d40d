// What's been found of one page of the manuscript. There may be thousands of hands, so only those
// in sight are drawn.
import ../rules/hand { Fault, Hand, most_tiles }
import ../rules/words { spell }

pub view Hands(at: Size, hands: [Hand]) {
  live first_faulty = hands.find_where(hand => hand.finding is :faulty(_))

  <h4>{hands.size.with_noun("hand", "hands")}</h4>
  if @first_faulty is some(index) {
    <div class="fault">
      <Summary hand={hands[index]}/>
      if at > 0 {
        <p>"A player gets here by winning with:"</p>
        <ol class="route">
          for page, sentence in hands[index].route key page { <li>{spell(sentence)}</li> }
        </ol>
      }
    </div>
    if hands.size == 1 { return }
  }
  <ul class="hands" tabindex="0" aria-label="Hands on page {at + 1}">
    for index, hand in hands if index != @first_faulty key index row_height 52 {
      <li><Summary hand={hand}/></li>
    }
  </ul>
}

view Summary(hand: Hand) {
  <strong>
    if hand.tiles.is_empty() { "No tiles" } else { {spell(hand.tiles)} }
  </strong>
  " "
  match hand.finding {
    :faulty(fault) => <span class="reason">{complaint(fault, hand.tiles.size)}</span>
    :winnable(count, answer) => <span>
      if count == 1 { "1 answer: " } else { "{count.with_commas()} answers, such as " }
      <em>{spell(answer)}</em>
    </span>
  }
}

fn complaint(fault: Fault, tiles: Int) -> Text {
  match fault {
    :repeats(word) => "This hand has {word.caps()} twice."
    :too_many_tiles => "This hand has {tiles} tiles, and the most is {most_tiles}."
    :nothing_to_save => "This hand has nothing to save."
    :nothing_to_lose => "This hand has nothing to lose."
    :no_answer => "This hand has no winning arrangement."
  }
}
