import ./hand_model { deal_pages, model_hands, model_win, sorted, with_undealt_words }
import ./model { tiles }
import ./samples { bells_pages, dark_pages, long_pages, moonrise, plain_page, plan, wide_page }
import ./words { spell }

fn judge_all(pages: [Plan]) -> List<List<Hand>> {
  var ways = ways_onto_first_page(), judged = List<List<Hand>>()
  for page in pages {
    verdict = page.judge(ways)
    judged.push(verdict.hands)
    if verdict.is_faulty() { break }
    ways = verdict.onward
  }

  judged
}

fn found(hand: Hand) -> Text {
  match hand.finding {
    :winnable(count, _) => "{count}"
    :faulty(:repeats(_)) => "twice"
    :faulty(:too_many_tiles) => "too many"
    :faulty(:nothing_to_save) => "nothing to save"
    :faulty(:nothing_to_lose) => "nothing to lose"
    :faulty(:no_answer) => "no answer"
  }
}

fn summary(hands: [Hand]) -> List<Text> {
  hands.map(hand => "{spell(hand.tiles)}: {found(hand)}").sorted()
}

test "Bells has one hand, then one, and then two" {
  judged = judge_all(bells_pages)
  expect judged[0][0].finding == :winnable(1, tiles("THE GLASS SILVER RINGS"))
  expect judged.map(hands => summary(hands)) == [
    ["THE SILVER GLASS RINGS: 1"],
    ["THE SILVER RINGS CLEAR WARM: 6"],
    ["THE SILVER RINGS CLEAR COLD: 3", "THE SILVER RINGS COLD: 1"],
  ]
}

test "Moonrise has one hand on each page" {
  judged = judge_all(moonrise.pages)
  expect judged[0][0].finding == :winnable(1, tiles("THE AMBER MOON SINGS"))
  expect judged.map(hands => summary(hands))
    == [["THE MOON AMBER SINGS: 1"], ["THE MOON SINGS UNDER COLD STARS: 4"]]
}

test "a page of tricky words has just its own answers" {
  answers = sentences(plain_page.fresh).filter(words => plain_page.goal.is_met_by(words))
  expect answers.map(words => spell(words)).sorted()
    == ["AMBER SHADOWS SMOOTH THE PLAIN", "SHADOWS SMOOTH THE AMBER PLAIN"]
  expect [plain_page, wide_page].map(page => found(judge_all([page])[0][0])) == ["2", "192"]
}

test "a word that no answer spares is in no later hand, though it's unmarked" {
  judged = judge_all(dark_pages)
  expect found(judged[0][0]) == "2"
  expect judged[1].map(hand => hand.finding) == [:winnable(1, tiles("THE DARK LIGHT FALLS"))]
}

test "a hand's fault is the first that applies" {
  (page, fault) = each(
    (plan("THE THE OLD COLD DARK WILD GOLD FALLS", "", ""), Fault.repeats(:the)),
    (plan("MY THE OLD COLD DARK WILD GOLD FALLS", "", ""), Fault.too_many_tiles),
    (plan("", "OLD", "COLD"), Fault.nothing_to_save),
    (plan("THE MY", "THE", "COLD"), Fault.nothing_to_lose),
    (plan("THE MY", "THE", "MY"), Fault.no_answer),
  )
  expect judge_all([page])[0][0].finding == :faulty(fault)
}

test "the longest book has 1,556 answers to its first page, and 14 hands on each of the others" {
  set_time_limit(120s)
  judged = judge_all(long_pages)
  expect summary(judged[0]) == ["TURNS RINGS LIGHT FAST NEAR LEFT WARM: 1556"]
  expect judged.map(hands => hands.size) == [1, 14, 14, 14, 14, 14, 14, 14]
}

test "the hands are the model's, each once, and their routes and answers really win" (seed: Int) {
  set_time_limit(120s)
  pages = each(deal_pages(seed), with_undealt_words(deal_pages(seed)))
  (judged, modeled) = (judge_all(pages), model_hands(pages))
  expect judged.map(hands => hands.size) == modeled.map(hands => hands.size)
  for at, hands in judged {
    expect Map.of(hands, hand => (sorted(hand.tiles), found(hand))) == modeled[at]
    for hand in hands {
      var carried = List<Word>()
      expect hand.route.size == at
      for earlier, sentence in hand.route {
        expect sorted(sentence) == sorted(carried + pages[earlier].fresh)
        carried = model_win(sentence, pages[earlier].goal) else panic("the route loses")
      }

      expect sorted(hand.tiles) == sorted(carried + pages[at].fresh)
      :winnable(_, answer) = hand.finding else continue
      expect sorted(answer) == sorted(hand.tiles) and model_win(answer, pages[at].goal) is not none
    }
  }
}

test "the dealt pages have every kind of fault, and some are sound with several hands" {
  set_time_limit(120s)
  last_pages = List.filled_by(200, seed => judge_all(deal_pages(seed)).last() else [])
  kinds = last_pages.flat_map(hands => hands.map(hand => found(hand)))
  for kind in ["twice", "too many", "nothing to save", "nothing to lose", "no answer"] {
    expect kinds.has(kind)
  }

  expect last_pages.count(
    hands => hands.size > 2 and hands.all(hand => hand.finding is not :faulty(_))
  ) >= 5
}
