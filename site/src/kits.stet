// The canopies that wild campsites and hikes are made from. Every such address depends on these
// rows and on their order, so don't change or add one.
import ./field { Hole }
import ./patterns { Pattern, cross, hexagon, kite, pentagon, ridge, sail, square, tripod }
import ./web { Web }

// `pegs` is a neat layout, and `marks` is how many knots get a pole.
pub data Kit { pattern: Pattern, guy_limit: Size, line_limit: Size, marks: Size, pegs: List<Hole> }

pub const kits: List<Kit> = [
  kit(tripod, 40, 40, 2, [(5, 0), (10, 8), (0, 6)]),
  kit(cross, 29, 29, 2, [(1, 0), (10, 2), (8, 6), (1, 7)]),
  kit(kite, 54, 35, 2, [(1, 0), (8, 2), (10, 8), (1, 6)]),
  kit(pentagon, 39, 32, 3, [(4, 0), (10, 4), (8, 8), (2, 8), (1, 4)]),
  kit(square, 50, 35, 3, [(0, 0), (10, 0), (10, 7), (1, 8)]),
  kit(ridge, 28, 27, 3, [(1, 0), (8, 0), (8, 6), (0, 7)]),
  kit(cross, 32, 30, 4, [(0, 2), (10, 1), (9, 6), (2, 6)]),
  kit(sail, 38, 26, 3, [(0, 0), (9, 0), (8, 7), (0, 6)]),
  kit(pentagon, 38, 33, 4, [(6, 0), (10, 3), (9, 8), (1, 7), (0, 3)]),
  kit(ridge, 25, 32, 4, [(2, 2), (10, 1), (10, 6), (0, 7)]),
  kit(hexagon, 35, 26, 5, [(3, 1), (8, 0), (9, 5), (6, 8), (4, 8), (0, 5)]),
]

// The kits for each leg of a hike. The later legs have tight ropes and more poles, which leave few
// short cuts. The last has only four pegs for its five moves.
pub const leg_kits: List<List<Kit>> = [
  [
    kit(tripod, 40, 40, 2, [(5, 0), (10, 8), (0, 6)]),
    kit(cross, 32, 30, 2, [(1, 1), (9, 1), (9, 7), (1, 7)]),
    kit(kite, 54, 35, 2, [(1, 0), (8, 2), (10, 8), (1, 6)]),
    kit(square, 50, 35, 3, [(0, 0), (10, 0), (10, 7), (1, 8)]),
    kit(sail, 38, 26, 3, [(0, 0), (9, 0), (8, 7), (0, 6)]),
  ],
  [
    kit(tripod, 30, 30, 3, [(5, 1), (9, 7), (1, 7)]),
    kit(square, 50, 35, 3, [(0, 0), (10, 0), (10, 7), (1, 8)]),
    kit(ridge, 28, 27, 3, [(1, 0), (8, 0), (8, 6), (0, 7)]),
    kit(sail, 38, 26, 3, [(0, 0), (9, 0), (8, 7), (0, 6)]),
    kit(pentagon, 39, 32, 3, [(4, 0), (10, 4), (8, 8), (2, 8), (1, 4)]),
  ],
  [
    kit(cross, 28, 28, 4, [(1, 2), (9, 2), (9, 6), (1, 6)]),
    kit(square, 40, 30, 4, [(1, 1), (9, 1), (9, 7), (1, 7)]),
    kit(ridge, 25, 32, 4, [(1, 1), (9, 1), (9, 7), (1, 7)]),
    kit(pentagon, 36, 32, 5, [(5, 0), (9, 3), (8, 8), (2, 8), (1, 3)]),
  ],
  [
    kit(cross, 32, 30, 4, [(0, 2), (10, 1), (9, 6), (2, 6)]),
    kit(cross, 25, 25, 4, [(2, 1), (8, 1), (8, 7), (2, 7)]),
    kit(square, 36, 28, 4, [(2, 1), (9, 1), (9, 7), (2, 7)]),
    kit(ridge, 25, 32, 4, [(2, 2), (10, 1), (10, 6), (0, 7)]),
  ],
]

fn kit(
  pattern: Pattern,
  guy_limit: Size,
  line_limit: Size,
  marks: Size,
  pegs: [(Int, Int)],
) -> Kit {
  Kit { pattern, guy_limit, line_limit, marks, pegs: pegs.map(((x, y)) => Hole(x, y)) }
}

pub fn Kit.web(self) -> Web {
  @pattern.tie(@guy_limit, @line_limit) else panic("every kit is well tied")
}
