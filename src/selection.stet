// Names some of a list's items by their indexes, in ascending order.

// Each index is below `count`, and above those before it.
pub spec fn is_selection(indexes: [Int], count: Int) -> Bool {
  every later in 0..indexes.size {
    0 <= indexes[later] < count and every earlier in 0..later { indexes[earlier] < indexes[later] }
  }
}

pub fn indexes_where(count: Size, is_wanted: pure fn(Int) -> Bool) -> List<Int> {
  claim is_selection(result, count)
  claim every index in 0..count { result.has(index) == is_wanted(index) }

  var indexes = List<Int>()
  for index in 0..count {
    if is_wanted(index) { indexes.push(index) }
  }

  indexes
}
