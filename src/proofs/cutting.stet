// Why a route that takes each index once has the same strokes.
part of cutting

proof fn each_once_is_a_permutation(after: [F64], before: [F64], order: [Int]) {
  require after.size == order.size
  require every i, at in order { 0 <= at < before.size and identical(after[i], before[at]) }
  require every at in 0..before.size { order.count_of(at) == 1 }

  claim is_permutation(after, before)

  indexes = range_list(0, before.size)
  prove every at in order + indexes { order.count_of(at) == indexes.count_of(at) } by {
    range_has_each_once(before.size, at)
  }

  permutation_map(order, indexes, at => before.get(at) else 0.0)
  prove identical(after, order.map(at => before.get(at) else 0.0))
}

proof fn range_has_each_once(size: Int, at: Int) {
  require size >= 0

  claim range_list(0, size).count_of(at) == if 0 <= at < size { 1 } else { 0 }

  if size > 0 { range_has_each_once(size - 1, at) }
}
