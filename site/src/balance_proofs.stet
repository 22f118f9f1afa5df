// Lemmas about balance. None of this runs.
import ./balance { is_at_average, is_balanced, place }

// If two sets of places are balanced, then so is `sum`, which is `a + times * b`.
pub proof fn balance_adds_up(
  ties: [List<Size>],
  peg_count: Size,
  a: [Int],
  a_push: Int,
  b: [Int],
  b_push: Int,
  times: Int,
  sum: [Int],
) {
  require is_balanced(ties, peg_count, a, a_push) and is_balanced(ties, peg_count, b, b_push)
  require sum.size == a.size and every i in 0..a.size { sum[i] == a[i] + times * b[i] }
  claim is_balanced(ties, peg_count, sum, a_push + times * b_push)

  prove every knot in peg_count..ties.size {
    is_at_average(sum, knot, ties[knot], a_push + times * b_push)
  } by {
    totals_add_up(ties[knot], a, b, times, sum)
  }
}

proof fn totals_add_up(points: [Size], a: [Int], b: [Int], times: Int, sum: [Int]) {
  require sum.size == a.size == b.size and every i in 0..a.size { sum[i] == a[i] + times * b[i] }
  claim points.sum(i => place(sum, i))
    == points.sum(i => place(a, i)) + times * points.sum(i => place(b, i))

  if points.size > 0 { totals_add_up(points[1..], a, b, times, sum) }
}
