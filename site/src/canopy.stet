import ./cloth { outline, polygon, stripes }
import ./game
import ./point { Point }
import ./stop { Stop }

const dyes: List<Literal> = ["#8f68e6", "#f2674a", "#3f8fe0", "#e8508a", "#12a5b4", "#f08a24"]

// The colors come round in turn, and the legs of a hike share one.
fn dye_at(stop: Stop) -> Literal {
  match stop {
    :trail(number) | :wild(number) => dyes[number % dyes.size]
    :hike(leg) => dyes[leg.hike % dyes.size]
  }
}

pub view Canopy(corners: [Point], peak: Point) {
  live edge = outline(corners)

  <path class="shadow" d={polygon(@edge)} transform="translate(14 11)"/>
  <g class="cloth" class.lit={game.is_solved} style.color={dye_at(game.stop)}>
    for i, stripe in stripes(@edge, peak) key i {
      <path class="stripe" class.colored={stripe.is_colored} d={stripe.path}/>
      <path class="shade" d={stripe.path} opacity={0.26 * stripe.shade}/>
    }
  </g>
  <path class="hem" d={polygon(@edge)}/>
}

// They come on one after another, all the way round the hem.
pub view FairyLights(corners: [Point]) {
  <radialGradient id="bulb">
    <stop offset="0.2" stop-color="#fffbe8"/>
    <stop offset="0.3" stop-color="#ffc94d" stop-opacity="0.75"/>
    <stop offset="1" stop-color="#ffb43a" stop-opacity="0"/>
  </radialGradient>
  for i, at in outline(corners) key i {
    <circle
      class="bulb"
      cx={at.x}
      cy={at.y}
      r="17"
      fill="url(#bulb)"
      style.animation-delay="{250 + 45 * i}ms"
    />
  }
}
