// Solves linear equations exactly, in whole numbers. Nothing here is proved, so web.stet checks
// the answers before it relies on them.

// Unknown `i` of right-hand side `j` is `numerators[i][j] / denominator`.
pub data Solution { numerators: List<List<Int>>, denominator: Int }

// Each row has one coefficient for each unknown, and then any number of right-hand sides.
//
// This is Bareiss's elimination, in which every division is exact. It never swaps rows, and gives
// none at a pivot that isn't positive. A web's equations have none if its knots all hang from pegs.
pub fn solve(take rows: List<List<Int>>) -> Solution? {
  unknowns = rows.size
  var denominator = 1
  for step in 0..unknowns {
    pivot_row = copy rows[step]
    pivot = pivot_row[step]
    if pivot <= 0 { return none }
    for i in 0..unknowns {
      if i == step { continue }
      factor = rows[i][step]
      for j, above in pivot_row {
        rows[i][j] = (rows[i][j] * pivot - factor * above) / denominator
      }
    }

    denominator = pivot
  }

  Solution { numerators: rows.map(row => row[unknowns..].list()), denominator }
}

// 2x - y = 1 and -x + 2y = 0, so x = 2/3 and y = 1/3.
expect solve([[2, -1, 1], [-1, 2, 0]]) == Solution { numerators: [[2], [1]], denominator: 3 }
expect solve([[1, -1, 1], [-1, 1, 0]]) is none
