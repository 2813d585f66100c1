// The parts of the stall that never move.
import ./layout { height, ramp_lip, width }

// All that's behind the baskets.
pub view Backdrop() {
  <defs>
    <radialGradient id="lamplight" cx="50%" cy="35%" r="75%">
      <stop offset="0" stop-color="#2c6f7c"/>
      <stop offset="1" stop-color="#123646"/>
    </radialGradient>
    <pattern id="pegs" width="28" height="28" patternUnits="userSpaceOnUse">
      <circle class="peg" cx="14" cy="14" r="1.4"/>
    </pattern>
  </defs>
  <rect class="tent" width={width} height={height}/>
  <rect fill="url(#lamplight)" x="26" y="40" width="648" height="530"/>
  <rect fill="url(#pegs)" x="26" y="40" width="648" height="530"/>
  <rect class="gutter" x="26" y="552" width="648" height="50"/>
}

// The ramp is drawn over the gutter, so that a ball that has missed drops out of sight behind it.
pub view Ramp() {
  <defs>
    <linearGradient id="boards" x2="0" y2="1">
      <stop offset="0" stop-color="#f3cf94"/>
      <stop offset="0.22" stop-color="#c98d4e"/>
      <stop offset="0.75" stop-color="#e2b072"/>
    </linearGradient>
  </defs>
  <rect class="tent" y={ramp_lip - 4.0} width={width} height="260"/>
  <path fill="url(#boards)" d="M 130 586 H 570 L 690 744 H 10 Z"/>
  for plank in 1..10 {
    <path class="seam" d="M {130 + plank * 44} 586 L {10 + plank * 68} 744"/>
  }
  <path class="chevron" d="M 320 650 L 350 632 L 380 650 M 316 672 L 350 652 L 384 672"/>
  <path class="rail" d="M 10 744 L 130 586 H 570 L 690 744"/>
  <rect class="counter" y="740" width={width} height="14"/>
  <rect class="grass" y="754" width={width} height="76"/>
}

pub view Awning() {
  for left in [0, 674] {
    <rect class="cream" x={left} width="26" height="740"/>
    for band in 0..14 {
      <path class="red" d="M {left} {band * 52 + 20} l 26 -16 v 26 l -26 16 Z"/>
    }
  }
  for stripe in 0..14 {
    <path class="shade" d="M {stripe * 50} 0 v 52 a 25 22 0 0 0 50 0 V 0 Z"/>
    <path
      class={if stripe % 2 == 0 { "red" } else { "cream" }}
      d="M {stripe * 50} 0 v 42 a 25 22 0 0 0 50 0 V 0 Z"
    />
  }
  <Lights/>
}

// A string of bulbs hangs across each top corner, where there are no baskets.
view Lights() {
  for side in ["", "translate(700 0) scale(-1 1)"] {
    <g transform={side}>
      <path class="wire" d="M 26 150 Q 170 150 250 62"/>
      for bulb in 1..=5 {
        along = F64(bulb) / 6.0
        x = 26.0 + along * (288.0 - 64.0 * along)
        y = 157.0 - 88.0 * along * along
        <circle class="glow" cx={x} cy={y} r="13"/>
        <circle class="bulb" cx={x} cy={y} r="5"/>
      }
    </g>
  }
}
