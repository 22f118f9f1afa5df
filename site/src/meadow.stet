// The scenery, none of which affects the puzzle.
import random
import ./field { all_holes }
import ./point { Point, board_height, board_width, point_of }

const tufts = scatter(seed: 3, count: 90)
const daisies = scatter(seed: 8, count: 46)
const bush_clumps = [(118, 0, 22), (0, 88, 24), (82, 4, 30), (6, 50, 32), (44, 8, 33), (10, 10, 38)]

// Points all over the board, but clear of the holes.
pub fn scatter(seed: Int, count: Int) -> List<Point> {
  var rng = random.new(seed), points = List<Point>()
  while points.size < count {
    spot = Point(rng.float() * board_width, rng.float() * board_height)
    if all_holes.all(hole => point_of(hole).distance(spot) > 20.0) { points.push(spot) }
  }

  points
}

pub view Meadow() {
  <defs>
    <radialGradient id="grass" cx="0.25" cy="0.3" r="0.95">
      <stop offset="0" stop-color="#4c8052"/>
      <stop offset="0.55" stop-color="#2f624a"/>
      <stop offset="1" stop-color="#1b4241"/>
    </radialGradient>
  </defs>
  <rect width={board_width} height={board_height} fill="url(#grass)"/>
  <path class="tufts" d={tufts.map(at => "M{at.svg()} l-4 -6 m6 6 v-9 m2 9 l4 -6").join(" ")}/>
  <path class="daisies" d={daisies.map(at => "M{at.svg()} h0.1 m5 3 h0.1 m-1 -7 h0.1").join(" ")}/>
  for i, hole in all_holes key i {
    <circle class="hole" cx={point_of(hole).x} cy={point_of(hole).y} r="5"/>
  }
  <Bush at={Point(-4.0, -6.0)} turn={0}/>
  <Bush at={Point(board_width + 8.0, -4.0)} turn={90}/>
  <Bush at={Point(board_width + 2.0, board_height + 4.0)} turn={180}/>
  <Bush at={Point(-8.0, board_height + 8.0)} turn={270}/>
}

view Bush(at: Point, turn: Int) {
  <g class="bush" transform="translate({at.svg()}) rotate({turn})">
    for i, (x, y, radius) in bush_clumps key i {
      <circle cx={x} cy={y} r={radius}/>
      <circle class="crown" cx={x - 3} cy={y - 3} r={radius - 10}/>
    }
  </g>
}
