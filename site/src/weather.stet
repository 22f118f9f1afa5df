// The wind, and the night that falls once the canopy is up.
import ./field { Wind }
import ./meadow { scatter }
import ./point { Point, board_height, board_width }

const gusts = scatter(seed: 21, count: 12)
const fireflies = scatter(seed: 5, count: 26)

// Wisps that drift the way the wind blows, and are longer when it's stronger.
pub view Breeze(wind: Wind) {
  if wind == Wind {} { return }

  push = Point(F64(wind.x), F64(wind.y))
  heading = push.y.atan2(push.x).to_degrees()

  for i, at in gusts key i {
    <g
      class="gust"
      transform="translate({at.svg()}) rotate({heading.to_fixed(0)}) scale({0.6 + 0.2 * push.length()})"
    >
      <path
        d="M-30 0 q15 -4 30 0 t24 0 a5 5 0 1 0 -6 -6 M-18 8 q12 -2 26 1"
        style.animation-delay="{-430 * i}ms"
      />
    </g>
  }
}

pub view Nightfall(lantern: Point) {
  <g class="nightfall">
    <radialGradient
      id="lamplight"
      gradientUnits="userSpaceOnUse"
      cx={lantern.x}
      cy={lantern.y}
      r="400"
    >
      <stop offset="0.15" stop-color="#ffc35c" stop-opacity="0.55"/>
      <stop offset="0.6" stop-color="#3a3340" stop-opacity="0.45"/>
      <stop offset="1" stop-color="#0a1030" stop-opacity="0.7"/>
    </radialGradient>
    <rect width={board_width} height={board_height} fill="url(#lamplight)"/>
    for i, at in fireflies key i {
      <circle class="firefly" cx={at.x} cy={at.y} r="2" style.animation-delay="{-370 * i}ms"/>
    }
  </g>
}
