// The pages that the tests of private books share.
import ./hand { Plan }
import ./manuscript { Manuscript }
import ./model { tiles }
import ./page { Goal }

pub fn plan(fresh: Str, save: Str, lose: Str) -> Plan {
  Plan { fresh: tiles(fresh), goal: Goal { to_save: tiles(save), to_lose: tiles(lose) } }
}

pub const bells_pages: List<Plan> = [
  plan("THE SILVER GLASS RINGS", "SILVER", "GLASS"),
  plan("CLEAR WARM", "SILVER", "WARM"),
  plan("COLD", "SILVER CLEAR", "COLD"),
]

pub const bells = Manuscript { title: "Bells", pages: bells_pages }

// Each page's note is its number.
pub fn numbered(pages: [Plan]) -> List<Plan> {
  List.filled_by(pages.size, at => Plan { ..pages[at], note: "{at + 1}" })
}

pub fn bells_ending_with(page: Plan) -> Manuscript {
  Manuscript { ..bells, pages: bells_pages[..2] + [page] }
}

// After the first two pages of Bells, one of this page's hands has no winning arrangement.
pub const unwinnable_page = plan("SLOW", "SLOW", "SILVER")
pub const faulty_bells = bells_ending_with(unwinnable_page)

// DARK is unmarked on the first page, but no answer spares it.
pub const dark_pages: List<Plan> = [
  plan("THE LIGHT STONE FALLS DARK", "LIGHT", "STONE"),
  plan("DARK", "LIGHT", "DARK"),
]

pub const long_pages: List<Plan> = [plan("TURNS RINGS LIGHT FAST NEAR LEFT WARM", "TURNS", "WARM")]
  + ["COLD", "GOLD", "GREEN", "GLASS", "SILVER", "DARK", "WILD"].map(
    word => plan(word, "TURNS", word)
  )

pub const moonrise = Manuscript {
  title: "Moonrise",
  pages: [plan("THE MOON AMBER SINGS", "MOON", "AMBER"), plan("UNDER COLD STARS", "STARS", "COLD")],
}

// It takes about three seconds to check.
pub const leaves = Manuscript {
  title: "Leaves",
  pages: [
    plan("BRAVE CLEAR DRY LEAVES OLD OPEN SALT", "LEAVES", "OLD"),
    plan("GLASS LIGHT SILVER WILD", "LEAVES", "WILD"),
    plan("CALM FELT ROUND", "LEAVES", "ROUND"),
    plan("IRON PLAIN STONE", "LEAVES", "PLAIN"),
  ],
}

pub const plain_page = plan("THE PLAIN SHADOWS SMOOTH AMBER", "PLAIN SMOOTH", "AMBER")
pub const wide_page = plan("SHADOWS SMOOTH HOLLOW SILVER SECRET GUARDS AMBER", "SILVER", "HOLLOW")

// A link that the first version with links gave, and the id that it saved that book's place under.
const golden_link: Str = embed "../golden/link.txt"
pub const first_link: Text = golden_link.lines()[0]
pub const first_link_id: Text = golden_link.lines()[1]
pub const awkward_title = "Bells & <b>Whistles</b> #1? 100% é"
