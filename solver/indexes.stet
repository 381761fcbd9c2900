// Picks parameters by their indexes.

// The indexes below `count` that pass the test, in order.
pub fn indexes_where(count: Int, passes: fn(Int) -> Bool) -> List<Int> {
  List.filled_by(count, j => j).filter(j => passes(j))
}
