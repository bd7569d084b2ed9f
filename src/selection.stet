// Names some of the pairs by their indexes, in ascending order.

// Each index is below `count`, and above those before it.
pub spec fn is_selection(indexes: [Int], count: Int) -> Bool {
  every later in 0..indexes.size {
    0 <= indexes[later] < count and every earlier in 0..later { indexes[earlier] < indexes[later] }
  }
}

pub fn indexes_of(is_wanted: [Bool]) -> List<Int> {
  claim is_selection(result, is_wanted.size) and result.size <= is_wanted.size

  var indexes = List<Int>()
  for index, wanted in is_wanted {
    if wanted { indexes.push(index) }
  }

  indexes
}

// Returns the indexes that stand at these places in `outer`.
pub fn narrowed(outer: [Int], places: [Int]) -> List<Int> {
  proved require is_selection(places, outer.size)

  places.map(place => outer[place])
}

// This is `has`, by binary search.
pub fn selects(indexes: [Int], index: Int) -> Bool {
  claim if indexes.is_sorted() { result == indexes.has(index) }

  indexes.get(indexes.partition_point(each => each < index)) == index
}

pub proof fn a_gap_makes_it_shorter(indexes: [Int], count: Int, gap: Int) {
  require is_selection(indexes, count), count >= 0

  claim indexes.size <= count
  claim if 0 <= gap < count and not indexes.has(gap) { indexes.size < count }

  if indexes.last() is some(last) {
    a_gap_makes_it_shorter(indexes[..indexes.size - 1], last, gap)
  }
}

// Selecting from a selection keeps the order.
pub proof fn selects_in_order(outer: [Int], count: Int, inner: [Int]) {
  require is_selection(outer, count), is_selection(inner, outer.size)

  spec both = inner.map(place => outer[place])
  claim is_selection(both, count)
  claim every place, index in outer { both.has(index) == inner.has(place) }
}
