// What the grammar and the search both do with lists.

// Puts `first` at the front of each ending.
pub fn each_after<T: Equal + Copy + Owned>(first: T, endings: [List<T>]) -> List<List<T>> {
  claim every items: List<T> {
    result.has(items) == (items.first() == first and endings.has(items[1..]))
  }

  endings.map(ending => [first] + ending)
}
