// Lemmas about balance. None of this runs.
import ./balance { is_anchored, is_at_average, is_balanced, place }

// If two sets of places are balanced, then so is `sum`, which is `a + times * b`.
pub proof fn balance_adds_up(
  ties: [List<Size>],
  peg_count: Size,
  a: [Int],
  a_push: Int,
  b: [Int],
  b_push: Int,
  times: Int,
  sum: [Int],
) {
  require is_balanced(ties, peg_count, a, a_push) and is_balanced(ties, peg_count, b, b_push)
  require sum.size == a.size and every i in 0..a.size { sum[i] == a[i] + times * b[i] }
  claim is_balanced(ties, peg_count, sum, a_push + times * b_push)

  prove every knot in peg_count..ties.size {
    is_at_average(sum, knot, ties[knot], a_push + times * b_push)
  } by {
    totals_add_up(ties[knot], a, b, times, sum)
  }
}

proof fn totals_add_up(points: [Size], a: [Int], b: [Int], times: Int, sum: [Int]) {
  require sum.size == a.size == b.size and every i in 0..a.size { sum[i] == a[i] + times * b[i] }
  claim points.sum(i => place(sum, i))
    == points.sum(i => place(a, i)) + times * points.sum(i => place(b, i))

  if points.size > 0 { totals_add_up(points[1..], a, b, times, sum) }
}

// Given its pegs and the wind, an anchored web has only one balance. So its shape can't depend on
// how the pegs got there.
pub proof fn balance_is_unique(ties: [List<Size>], peg_count: Size, a: [Int], b: [Int], push: Int) {
  require peg_count <= ties.size and is_anchored(ties, peg_count)
  require is_balanced(ties, peg_count, a, push) and is_balanced(ties, peg_count, b, push)
  require every peg in 0..peg_count { a[peg] == b[peg] }
  claim a == b

  is_never_ahead(ties, peg_count, a, b, push)
  is_never_ahead(ties, peg_count, b, a, push)
}

// Take the first point at which `a` leads `b` by the most. If it were a knot, its lead would be the
// average of its ties' leads. But none of those is greater, and the earlier one's is less.
proof fn is_never_ahead(ties: [List<Size>], peg_count: Size, a: [Int], b: [Int], push: Int) {
  require peg_count <= ties.size and is_anchored(ties, peg_count)
  require is_balanced(ties, peg_count, a, push) and is_balanced(ties, peg_count, b, push)
  require every peg in 0..peg_count { a[peg] == b[peg] }
  claim every point in 0..ties.size { a[point] <= b[point] }

  if ties.size > 0 {
    top = first_widest_lead(a, b, ties.size)
    if lead(a, b, top) > 0 { total_lead_is_bounded(ties[top], a, b, lead(a, b, top)) }
  }
}

spec fn lead(a: [Int], b: [Int], point: Int) -> Int { place(a, point) - place(b, point) }

spec fn first_widest_lead(a: [Int], b: [Int], count: Int) -> Int {
  decreases count
  claim 0 <= result < max(count, 1)
  claim every point in 0..count { lead(a, b, point) <= lead(a, b, result) }
  claim every point in 0..result { lead(a, b, point) < lead(a, b, result) }

  if count <= 1 { return 0 }
  earlier = first_widest_lead(a, b, count - 1)
  if lead(a, b, count - 1) > lead(a, b, earlier) { count - 1 } else { earlier }
}

proof fn total_lead_is_bounded(points: [Size], a: [Int], b: [Int], most: Int) {
  require every point in points { lead(a, b, point) <= most }

  spec total = points.sum(i => place(a, i)) - points.sum(i => place(b, i))
  claim total <= most * points.size
  claim if (any point in points { lead(a, b, point) < most }) { total < most * points.size }

  if points.size > 0 { total_lead_is_bounded(points[1..], a, b, most) }
}
