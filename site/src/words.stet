// What the page calls things, and how it explains a refusal.
import ./balance { Rope }
import ./field { Hole, Move, Wind }
import ./marks { Mark }
import ./pitch { Refusal }
import ./puzzle { Puzzle }
import ./round { Snag }
import ./shape { Shape }

pub fn letter(peg: Int) -> Text { "{Char(u8('A' + peg))}" }

pub fn hole_name(hole: Hole) -> Text { "column {hole.x + 1}, row {hole.y + 1}" }

pub fn move_name(move: Move) -> Text { "{letter(move.peg)} to {hole_name(move.to)}" }

pub fn short_move_name(move: Move) -> Text { "{letter(move.peg)} {move.to.x + 1},{move.to.y + 1}" }

// Writes a count of tenths as a decimal.
pub fn decimal(tenths: Int) -> Text { "{tenths / 10}.{tenths % 10}" }

test "a figure reads as the number of tenths that it was" {
  for tenths in 0..=200 { expect decimal(tenths) == (F64(tenths) / 10.0).to_fixed(1) }
}

// A wind is named for where it blows from.
pub fn wind_name(wind: Wind) -> Text {
  if wind == Wind {} { return "still" }
  strength = if max(wind.x.abs(), wind.y.abs()) > 1 { "fresh" } else { "light" }
  latitude = if wind.y > 0 { "north" } else if wind.y < 0 { "south" } else { "" }
  longitude = if wind.x > 0 { "west" } else if wind.x < 0 { "east" } else { "" }
  "{strength}, from the {latitude}{longitude}"
}

expect wind_name(Wind { x: 3, y: -1 }) == "fresh, from the southwest"
expect wind_name(Wind { x: -1, y: 1 }) == "light, from the northeast"

// What's said under the name of a campsite that has no tip of its own.
pub fn challenge(par: Int) -> Text {
  "The camper would put this right in {par.with_noun("move", "moves")}. Can you match that?"
}

pub fn verdict(moves: Int, par: Int, is_helped: Bool) -> Text {
  help = if is_helped { " with a hint" } else { "" }
  took = "Supper is served! That took {moves.with_noun("move", "moves")}{help}"
  if moves == par { "{took}, right on par." } else { "{took}, and par is {par}." }
}

fn point_name(puzzle: Puzzle, point: Size) -> Text {
  if point < puzzle.start.pegs.size { return "peg {letter(point)}" }
  mark = puzzle.marked.find(point) else return "a plain knot"
  "the {Mark.all[mark].name} knot"
}

fn rope_name(puzzle: Puzzle, rope: Rope) -> Text {
  (from, to) = (point_name(puzzle, rope.from), point_name(puzzle, rope.to))
  if from == to { "a rope between two plain knots" } else { "the rope from {from} to {to}" }
}

fn capitalized(words: Str) -> Text { words[..1].upper_ascii() + words[1..] }

// Of the ropes that a refusal lists, this is the one that's named.
fn worst_of(ropes: [Rope], shape: Shape) -> Rope {
  shape.tightest(ropes) else panic("a refusal names at least one rope")
}

// `shape` is the one that the move would have given.
pub fn explain(refusal: Refusal, puzzle: Puzzle, shape: Shape) -> Text {
  match refusal {
    :occupied(peg) => "Peg {letter(peg)} is already in that hole."
    :overstrained(ropes) => {
      worst = worst_of(ropes, shape)
      length = decimal(shape.length(worst))
      others = if ropes.size > 1 {
        " That would overstrain {(ropes.size - 1).with_noun("other rope", "other ropes")} too."
      } else {
        ""
      }

      "{capitalized(rope_name(puzzle, worst))} would stretch to {length} paces, and its limit is {decimal(worst.limit)}.{others}"
    }
  }
}

// This is kept short, since after a win it shares the status line with the stars and "Next site".
pub fn explain_snag(snag: Snag, puzzle: Puzzle) -> Text {
  fault = match snag.refusal {
    :occupied(peg) => "land on peg {letter(peg)}"
    :overstrained(ropes) => "overstrain {rope_name(puzzle, worst_of(ropes, snag.shape))}"
  }

  "Move {snag.struck + 1} must stay, or move {snag.blocked + 1} would {fault}."
}
