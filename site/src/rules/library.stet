// The books on the shelf.
import ./book { Book, UncheckedBook }
import ./draft { Draft }
import ./page { Goal }

// This is worked out by the build, which stops if a book fails its check.
pub const books: List<Book> = [keep_the_light, giants_doubt, garden_path, rose].map(
  written => written.checked_book() else panic("a page of {written.title} may have no answer")
)

const keep_the_light = UncheckedBook {
  id: "light",
  title: "Keep the Light",
  drafts: [
    Draft {
      fresh: [:the, :light, :stone, :falls],
      goal: Goal { to_save: [:light], to_lose: [:stone] },
      answers: [[:the, :stone, :light, :falls]],
      note: "A worm lives in this book, and it eats nothing but adjectives. It would eat LIGHT "
        + "from THE LIGHT STONE FALLS. Drag the tiles until STONE is the adjective instead.",
      nudge: "An adjective goes just before the noun that it describes.",
    },
    Draft {
      fresh: [:fast, :cold],
      goal: Goal { to_save: [:light, :fast], to_lose: [:cold] },
      answers: [[:the, :cold, :light, :falls, :fast]],
      note: "Whatever survives comes with you. FAST can describe a thing or a deed, and the "
        + "worm has no taste for adverbs.",
      nudge: "Let FAST say how the light falls.",
    },
    Draft {
      fresh: [:gold, :stars],
      goal: Goal { to_save: [:light], to_lose: [:fast, :gold] },
      answers: [[:gold, :stars, :light, :the, :fast, :falls]],
      note: "Words change jobs. Now there are stars to do the lighting, and FAST has "
        + "outstayed its welcome.",
      nudge: "LIGHT can be a verb, and FALLS can be a place.",
    },
    Draft {
      fresh: [:near, :dark],
      goal: Goal { to_save: [:light, :near], to_lose: [:dark] },
      answers: [[:the, :light, :falls, :near, :dark, :stars]],
      note: "A preposition needs a noun phrase to lean on. Give it one, and it's quite safe.",
      nudge: "Where does the light fall? Near something.",
    },
  ],
}

const giants_doubt = UncheckedBook {
  id: "giant",
  title: "The Giant's Doubt",
  drafts: [
    Draft {
      fresh: [:the, :calm, :old, :giant, :waves],
      goal: Goal { to_save: [:giant, :calm], to_lose: [:old] },
      answers: [[:the, :old, :giant, :waves, :calm]],
      note: "The worm is a scrupulous eater. It takes a word only if that's an adjective in "
        + "every reading.",
      nudge: "Something can be calmed, and something can calm.",
    },
    Draft {
      fresh: [:cold, :ships],
      goal: Goal { to_save: [:giant, :calm], to_lose: [:cold] },
      answers: [[:the, :cold, :giant, :waves, :calm, :ships]],
      note: "There are too many words for all the precious ones to have safe jobs. Write a "
        + "sentence that reads two ways, and let doubt protect them.",
      nudge: "Do giant waves calm ships, or does a giant wave calm ships along?",
    },
    Draft {
      fresh: [:past],
      goal: Goal { to_save: [:giant], to_lose: [:calm] },
      answers: [[:the, :calm, :giant, :waves, :past, :ships]],
      note: "PAST is neither precious nor unwanted. The worm may have it or not, but if it "
        + "lives, it follows you.",
      nudge: "Begin with a calm giant.",
    },
    Draft {
      fresh: [:salt, :brave],
      goal: Goal { to_save: [:giant, :brave], to_lose: [:salt, :past] },
      answers: [[:the, :past, :salt, :giant, :waves, :brave, :ships]],
      note: "Clear the decks. An adjective has to be certain to be eaten, so keep the doubt "
        + "for the words that you love.",
      nudge: "BRAVE can be what waves do, or what ships are.",
    },
    Draft {
      fresh: [:round, :lost],
      goal: Goal { to_save: [:giant, :round], to_lose: [:brave, :lost] },
      answers: [[:the, :brave, :giant, :waves, :round, :lost, :ships]],
      note: "One last crossing. Two words must be adjectives whichever way you read them, and "
        + "two must not.",
      nudge: "ROUND can be a preposition, with something lost on the far side of it.",
    },
  ],
}

const garden_path = UncheckedBook {
  id: "garden",
  title: "The Garden Path",
  drafts: [
    Draft {
      fresh: [:the, :old, :man, :boats, :empty],
      goal: Goal { to_save: [:old], to_lose: [:empty] },
      answers: [[:the, :old, :man, :empty, :boats]],
      note: "Some sentences lead you up the garden path. The obvious reading isn't always a "
        + "reading at all.",
      nudge: "THE OLD can be people, and MAN can be what they do.",
    },
    Draft {
      fresh: [:paper, :lost],
      goal: Goal { to_save: [:old, :lost], to_lose: [:paper] },
      answers: [[:the, :old, :man, :lost, :paper, :boats]],
      note: "A verb in the past tense agrees with anybody, which makes it a fine source of doubt.",
      nudge: "Either he lost them, or they crew the lost ones.",
    },
    Draft {
      fresh: [:blind],
      goal: Goal { to_save: [:blind, :lost], to_lose: [:old] },
      answers: [[:the, :old, :blind, :man, :lost, :boats]],
      note: "Nothing is precious for ever. OLD has had a good run, and somebody else must "
        + "take the oars.",
      nudge: "THE BLIND can be people too, and they can be old.",
    },
    Draft {
      fresh: [:open, :my],
      goal: Goal { to_save: [:blind], to_lose: [:open, :lost] },
      answers: [[:the, :blind, :man, :my, :lost, :open, :boats]],
      note: "The boats turn out to be mine. Bring the crew home, and let the rest go.",
      nudge: "Who mans my boats?",
    },
  ],
}

const rose = UncheckedBook {
  id: "rose",
  title: "A Rose by Any Other Job",
  drafts: [
    Draft {
      fresh: [:the, :gold, :wild, :rose, :turns],
      goal: Goal { to_save: [:rose, :gold], to_lose: [:wild] },
      answers: [[:the, :wild, :rose, :turns, :gold]],
      note: "TURNS can link its subject to a description. Is GOLD what the rose becomes, or "
        + "the thing that it turns?",
      nudge: "Put GOLD last, where it could be either.",
    },
    Draft {
      fresh: [:cold, :iron],
      goal: Goal { to_save: [:rose, :gold, :iron], to_lose: [:cold] },
      answers: [[:the, :cold, :rose, :turns, :iron, :gold]],
      note: "This is alchemy. Three precious words, and only room for two nouns.",
      nudge: "IRON is also something that one does to shirts, and TURNS can be the things that "
        + "do it.",
    },
    Draft {
      fresh: [:secret],
      goal: Goal { to_save: [:rose, :secret], to_lose: [:gold, :iron] },
      answers: [[:the, :iron, :gold, :secret, :turns, :rose]],
      note: "The metals have done their work. Melt them both down, and keep the secret.",
      nudge: "ROSE is a flower, a color, and what the sun did.",
    },
    Draft {
      fresh: [:left, :felt],
      goal: Goal { to_save: [:rose, :secret], to_lose: [:felt] },
      answers: [[:the, :felt, :rose, :left, :secret, :turns]],
      note: "FELT has to go. Whether LEFT is left is left to you.",
      nudge: "Make a rose out of felt, and let it leave something.",
    },
    Draft {
      fresh: [:dry, :leaves],
      goal: Goal { to_save: [:rose, :dry], to_lose: [:secret, :left] },
      answers: [[:the, :left, :secret, :rose, :turns, :dry, :leaves]],
      note: "It's autumn, and the last page. Give up the secret, and keep the rose.",
      nudge: "Either the rose turns the leaves, or some turns dry them.",
    },
  ],
}
