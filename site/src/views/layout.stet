// Where things go. Positions across are percentages of the row of tiles, so that the tree, the
// tiles and the worm line up at any width. Positions down are pixels.
import ../rules/structure { Kind, Tree }
import ../rules/words { Word }

pub const tree_height = 210.0
pub const leaf_y = 182.0
const root_y = 16.0

// A tile is as wide as its letters, and two more for its margins.
fn letters(word: Word) -> Int { word.name.size + 2 }

pub fn row_letters(words: [Word]) -> Int { words.sum(word => letters(word)) }

pub fn width(word: Word, words: [Word]) -> F64 {
  100.0 * F64(letters(word)) / F64(row_letters(words))
}

pub fn center(words: [Word], at: Int) -> F64 {
  100.0 * F64(row_letters(words[..at])) / F64(row_letters(words)) + width(words[at], words) / 2.0
}

pub data Point { x: F64, y: F64 }
pub data Fork { kind: Kind, at: Point }

pub data Branch { from: Point, to: Point, depth: Int }
pub data Drawing { forks: List<Fork> = [], branches: List<Branch> = [], level_height: F64 }

pub fn draw(tree: Tree, words: [Word]) -> Drawing {
  var drawing = Drawing { level_height: (leaf_y - root_y) / F64(levels(tree)) }
  _ = drawing.place(tree, words, 0)
  drawing
}

fn levels(tree: Tree) -> Int {
  :phrase(_, parts) = tree else return 0
  1 + (parts.map(part => levels(part)).max() else 0)
}

// Adds a tree to the drawing, and returns where its top is.
fn Drawing.place(edit self, tree: Tree, words: [Word], depth: Int) -> Point {
  match tree {
    :word(at) => Point { x: center(words, at), y: leaf_y }
    :phrase(kind, parts) => {
      var ends = List<Point>()
      for part in parts { ends.push(@place(part, words, depth + 1)) }
      x = (ends[0].x + ends[ends.size - 1].x) / 2.0
      top = Point { x, y: root_y + F64(depth) * @level_height }
      @forks.push(Fork { kind, at: top })
      for end in ends { @branches.push(Branch { from: top, to: end, depth }) }
      top
    }
  }
}

// A branch swings out within one level and then hangs straight, so it clears its neighbors' labels.
pub fn Branch.path(self, level_height: F64) -> Text {
  start = @from.y + 9.0
  end = @to.y - 10.0
  bend = min(@from.y + level_height, end)
  middle = (start + bend) / 2.0
  "M {@from.x} {start} C {@from.x} {middle + 6.0}, {@to.x} {middle - 6.0}, {@to.x} {bend} V {end}"
}
