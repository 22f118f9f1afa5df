import ./game
import ./point { Point }

pub view Pegs(points: [Point]) {
  for peg in 0..game.puzzle.start.pegs.size {
    <g class="peg" transform="translate({points[peg].svg()})">
      <circle class="shadow" cx="3" cy="4" r="18"/>
      <g class="head">
        <circle class="wood" r="18"/>
        <circle class="grain" r="13.5"/>
        <text y="6">{Char(u8('A' + peg))}</text>
      </g>
    </g>
  }
}
