// The trail's campsites, from the easiest to the hardest. Each plan is as short as any can be,
// which par.tests checks.
import ./campsite { Campsite }
import ./field { Column, Hole, Move, Row, Wind }
import ./patterns

fn move(letter: u8, x: Column, y: Row) -> Move { Move { peg: letter - 'A', to: Hole(x, y) } }

pub const campsites: List<Campsite> = [
  Campsite {
    name: "First Peg",
    tip: "Bring the sun knot over its pole, in the dashed ring. Try pulling peg B to the right.",
    pattern: patterns.cross,
    guy_limit: 33,
    line_limit: 36,
    pegs: [Hole(1, 1), Hole(5, 1), Hole(9, 7), Hole(1, 7)],
    plan: [move('B', 9, 1)],
    marked: [1],
  },
  Campsite {
    name: "Give and Take",
    tip: "Every peg tugs on every knot, so your second move will shift what your first one placed.",
    pattern: patterns.tripod,
    guy_limit: 40,
    line_limit: 40,
    pegs: [Hole(3, 0), Hole(8, 5), Hole(0, 6)],
    plan: [move('A', 5, 0), move('B', 10, 8)],
    marked: [0, 1],
  },
  Campsite {
    name: "Short Rope",
    tip: "These ropes have little to spare. Give some slack before you take any.",
    pattern: patterns.cross,
    guy_limit: 29,
    line_limit: 29,
    pegs: [Hole(4, 1), Hole(10, 2), Hole(9, 8), Hole(1, 7)],
    plan: [move('C', 8, 6), move('A', 1, 0)],
    marked: [0, 2],
  },
  Campsite {
    name: "Sea Breeze",
    tip: "The wind is up, and it leans on every knot. Here each corner hangs between two pegs.",
    pattern: patterns.kite,
    guy_limit: 54,
    line_limit: 35,
    wind: Wind { x: 3, y: -1 },
    pegs: [Hole(0, 3), Hole(4, 1), Hole(10, 8), Hole(1, 6)],
    plan: [move('B', 8, 2), move('A', 1, 0)],
    marked: [0, 1],
  },
  Campsite {
    name: "Good Neighbors",
    tip: "A marked knot's own peg isn't always the one to move.",
    pattern: patterns.pentagon,
    guy_limit: 39,
    line_limit: 32,
    wind: Wind { x: -1, y: 1 },
    pegs: [Hole(4, 0), Hole(7, 0), Hole(8, 8), Hole(2, 8), Hole(0, 0)],
    plan: [move('E', 1, 4), move('B', 10, 4)],
    marked: [0, 2, 3],
  },
  Campsite {
    name: "Musical Pegs",
    tip: "One peg is sitting in the very hole that another needs.",
    pattern: patterns.square,
    guy_limit: 50,
    line_limit: 35,
    wind: Wind { x: 1, y: 1 },
    pegs: [Hole(0, 2), Hole(3, 0), Hole(10, 0), Hole(1, 8)],
    plan: [move('C', 10, 7), move('B', 10, 0), move('A', 0, 0)],
    marked: [0, 1, 2],
  },
  Campsite {
    name: "The Ridge",
    tip: "A tug fades as it travels along the ridge, but some of it always gets through.",
    pattern: patterns.ridge,
    guy_limit: 28,
    line_limit: 27,
    wind: Wind { x: 0, y: -1 },
    pegs: [Hole(4, 0), Hole(8, 0), Hole(9, 8), Hole(2, 8)],
    plan: [move('A', 1, 0), move('C', 8, 6), move('D', 0, 7)],
    marked: [0, 2, 5],
  },
  Campsite {
    name: "Crossed Lines",
    tip: "Somebody pitched this in the dark. Two pegs have to trade places.",
    pattern: patterns.cross,
    guy_limit: 32,
    line_limit: 30,
    wind: Wind { x: -1, y: 0 },
    pegs: [Hole(10, 1), Hole(0, 2), Hole(9, 6), Hole(2, 6)],
    plan: [move('A', 6, 5), move('B', 10, 1), move('A', 0, 2)],
    marked: [0, 1, 2, 3],
  },
  Campsite {
    name: "Full Sail",
    tip: "The knots along the edges have no peg of their own, and go where the corners take them.",
    pattern: patterns.sail,
    guy_limit: 38,
    line_limit: 26,
    wind: Wind { x: 2, y: -1 },
    pegs: [Hole(1, 2), Hole(9, 0), Hole(10, 8), Hole(4, 6)],
    plan: [move('C', 8, 7), move('D', 0, 6), move('A', 0, 0)],
    marked: [4, 5, 3],
  },
  Campsite {
    name: "Carousel",
    tip: "The whole canopy has to turn. One peg is already where it belongs.",
    pattern: patterns.pentagon,
    guy_limit: 38,
    line_limit: 33,
    wind: Wind { x: 1, y: -2 },
    pegs: [Hole(9, 0), Hole(10, 7), Hole(5, 8), Hole(1, 7), Hole(3, 0)],
    plan: [move('A', 6, 0), move('E', 0, 3), move('C', 9, 8), move('B', 10, 3)],
    marked: [0, 1, 2, 4],
  },
  Campsite {
    name: "The Long Walk",
    tip: "It's too far to go in one stride each. Some peg will have to step twice.",
    pattern: patterns.ridge,
    guy_limit: 25,
    line_limit: 32,
    wind: Wind { x: -1, y: 0 },
    pegs: [Hole(0, 0), Hole(6, 1), Hole(4, 7), Hole(0, 7)],
    plan: [move('C', 8, 1), move('B', 10, 1), move('A', 2, 2), move('C', 10, 6)],
    marked: [0, 1, 2, 3],
  },
  Campsite {
    name: "The Big Top",
    tip: "Six pegs, five poles, and everyone is waiting for supper.",
    pattern: patterns.hexagon,
    guy_limit: 35,
    line_limit: 26,
    wind: Wind { x: 2, y: 1 },
    pegs: [Hole(1, 1), Hole(6, 0), Hole(10, 2), Hole(8, 8), Hole(3, 6), Hole(0, 5)],
    plan: [move('A', 3, 1), move('C', 9, 5), move('D', 6, 8), move('B', 8, 0), move('E', 4, 8)],
    marked: [0, 1, 2, 3, 4],
  },
]
