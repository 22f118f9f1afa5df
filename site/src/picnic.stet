import ./point { Point }

// The blanket and what's on it, drawn around its own middle.
pub view Picnic(at: Point) {
  <g class="picnic" transform="translate({at.svg()}) rotate(-9) scale(0.85)">
    <rect x="-57" y="-41" width="120" height="88" rx="5" fill="#0b1a2250"/>
    <rect x="-60" y="-44" width="120" height="88" rx="4" fill="#efe6d2"/>
    <path class="gingham" d="M-52 0 H52" stroke-width="88"/>
    <path class="gingham" d="M0 -36 V36" stroke-width="120"/>
    <Plate x={-38} y={-22}>
      <path d="M-10 -3 a10 10 0 0 0 20 0 z" fill="#3f9a4d"/>
      <path d="M-8 -3 a8 8 0 0 0 16 0 z" fill="#f2545b"/>
      <path class="seeds" d="M-4 0 h0.1 M0 2 h0.1 M4 0 h0.1"/>
    </Plate>
    <Plate x={38} y={23}>
      <circle r="9.5" fill="#9c2f52" stroke="#dda15a" stroke-width="2.5"/>
      <path d="M-9 -3 h18 M-9 3 h18 M-3 -9 v18 M3 -9 v18" stroke="#e9b877" stroke-width="1.8"/>
    </Plate>
    <g class="basket" transform="translate(39 -24) rotate(14)">
      <rect x="-17" y="-12" width="34" height="24" rx="5" fill="#bd8344" stroke="#74461e"/>
      <path d="M-16 -6 h32 M-17 0 h34 M-16 6 h32" stroke="#8f5a28" stroke-dasharray="4 2"/>
      <rect x="-2" y="-14" width="4" height="28" rx="2" fill="#64390f"/>
    </g>
    <g class="loaf" transform="translate(-35 25) rotate(24)">
      <rect x="-21" y="-6" width="42" height="12" rx="6" fill="#d99a4e" stroke="#96602a"/>
      <path d="M-13 3 l5 -6 M-3 3 l5 -6 M7 3 l5 -6" stroke="#fbe3b0" stroke-width="1.8"/>
    </g>
  </g>
}

view Plate(x: Int, y: Int, children: view()) {
  <g transform="translate({x} {y})">
    <circle r="15" fill="#fffdf6" stroke="#8a93a8"/>
    children()
  </g>
}
