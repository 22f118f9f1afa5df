// What the page calls things, and how it explains a refusal.
import ./balance { Rope }
import ./field { Hole }
import ./marks { Mark }
import ./pitch { Refusal }
import ./puzzle { Puzzle }
import ./shape { Shape }

pub fn letter(peg: Int) -> Text { "{Char(u8('A' + peg))}" }

pub fn hole_name(hole: Hole) -> Text { "column {hole.x + 1}, row {hole.y + 1}" }

// Writes a count of tenths as a decimal.
pub fn decimal(tenths: Int) -> Text { "{tenths / 10}.{tenths % 10}" }

fn point_name(puzzle: Puzzle, point: Size) -> Text {
  if point < puzzle.start.pegs.size { return "peg {letter(point)}" }
  mark = puzzle.marked.find(point) else return "a plain knot"
  "the {Mark.all[mark].name} knot"
}

fn rope_name(puzzle: Puzzle, rope: Rope) -> Text {
  (from, to) = (point_name(puzzle, rope.from), point_name(puzzle, rope.to))
  if from == to { "A rope between two plain knots" } else { "The rope from {from} to {to}" }
}

// `shape` is the one that the move would have given.
pub fn explain(refusal: Refusal, puzzle: Puzzle, shape: Shape) -> Text {
  match refusal {
    :occupied(peg) => "Peg {letter(peg)} is already in that hole."
    :overstrained(ropes) => {
      worst = shape.tightest(ropes) else panic("a refusal names at least one rope")
      length = decimal(shape.length(worst))
      others = if ropes.size > 1 {
        " {(ropes.size - 1).with_noun("other rope", "other ropes")} would be overstrained too."
      } else {
        ""
      }

      "{rope_name(puzzle, worst)} would stretch to {length} paces, and its limit is {decimal(worst.limit)}.{others}"
    }
  }
}
