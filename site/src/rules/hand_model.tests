// A slow, plain model of a manuscript's hands. It tries every order of the tiles, reads each with
// the model of the grammar, and tells hands apart by sorting them.
import random
import ./hand { Plan }
import ./model { every_order, model_readings }
import ./page { Goal }
import ./words { Word }

pub fn sorted(words: [Word]) -> List<Word> { words.sorted_by(word => word.name) }

// What's left of these words, or none if they don't win.
pub fn model_win(words: [Word], goal: Goal) -> List<Word>? {
  found = model_readings(words)
  if found.is_empty() { return none }
  var left = List<Word>()
  for at, word in words {
    is_eaten = found.all(jobs => jobs[at] == :adjective)
    if is_eaten and goal.to_save.has(word) { return none }
    if not is_eaten and goal.to_lose.has(word) { return none }
    if not is_eaten { left.push(word) }
  }

  left
}

// For each page up to the first faulty one, what's found of each hand: its fault, or its number of
// answers.
pub fn model_hands(pages: [Plan]) -> List<Map<List<Word>, Text>> {
  var judged = List<Map<List<Word>, Text>>(), arrivals = Set.of([List<Word>()])
  for page in pages {
    var hands = Map<List<Word>, Text>(), next = Set<List<Word>>()
    for carried in arrivals {
      hand = sorted(carried + page.fresh)
      hands[hand] = if Set.of(hand).size < hand.size {
        "twice"
      } else if hand.size > 7 {
        "too many"
      } else if not hand.any(word => page.goal.to_save.has(word)) {
        "nothing to save"
      } else if not hand.any(word => page.goal.to_lose.has(word)) {
        "nothing to lose"
      } else {
        wins = every_order(hand).filter_map(order => model_win(order, page.goal))
        for left in wins { next.add(sorted(left)) }
        if wins.is_empty() { "no answer" } else { "{wins.size}" }
      }
    }

    judged.push(hands)
    if hands.any((_, found) => found.to_int() is none) { break }
    arrivals = next
  }

  judged
}

const nouns_and_verbs: List<Word> = [:turns, :rings, :falls]
const edible: List<Word> = [:light, :fast, :near, :left, :warm, :cold, :gold, :dark, :felt, :old]

// Random words are seldom a sentence, so these are dealt to give sound pages as well as faulty
// ones.
pub fn deal_pages(seed: Int) -> List<Plan> {
  var dice = random.new(seed), pages = List<Plan>()
  staple = nouns_and_verbs[dice.below(nouns_and_verbs.size)]
  for at in 0..=dice.below(4) {
    used = pages.flat_map(page => page.fresh)
    unused = edible.filter(word => not used.has(word))
    stock = if unused.size < 3 or dice.below(6) == 0 { edible } else { unused }
    var fresh = dice.sample(stock, if at == 0 { 2 + dice.below(2) } else { 1 + dice.below(3) })
    var goal = Goal { to_save: [staple], to_lose: [fresh[0]] }
    extra = edible[dice.below(edible.size)]
    match dice.below(if extra == fresh[0] { 1 } else { 10 }) {
      1 => goal.to_save.push(extra)
      2 => goal.to_lose.push(extra)
      3 => goal.to_save = [extra]
      4 => goal.to_lose = [extra]
      else => {}
    }

    if at == 0 { fresh.push(staple) }
    if at == 0 and dice.below(2) == 0 { fresh.push(:the) }
    pages.push(Plan { fresh, goal })
  }

  pages
}

table undealt_word(word: Word) -> Word {
  :the   => :her
  :rings => :shadows
  :falls => :sings
  :cold  => :amber
  :dark  => :plain
  :warm  => :smooth
  :old   => :moon
  :felt  => :under
  else   => word
}

// The same pages, with some of their words swapped for the eight that the press doesn't deal.
pub fn with_undealt_words(pages: [Plan]) -> List<Plan> {
  pages.map(page => Plan {
    fresh: page.fresh.map(undealt_word),
    goal: Goal {
      to_save: page.goal.to_save.map(undealt_word),
      to_lose: page.goal.to_lose.map(undealt_word),
    },
  })
}
