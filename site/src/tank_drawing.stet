// Draws tanks to scale. One unit is a millimeter, the floor is at y = 0, and up is negative.
import ../../share/measures { TankSize }

const person_height = 1_750

// Draw this once. Every tank is filled with it.
pub view SteelGradient() {
  <svg class="sr-only" aria-hidden="true">
    <linearGradient id="steel">
      <stop offset="0" stop-color="#8e979f"/>
      <stop offset="0.28" stop-color="#f4f6f7"/>
      <stop offset="0.55" stop-color="#c3cad0"/>
      <stop offset="1" stop-color="#7d868f"/>
    </linearGradient>
  </svg>
}

// An upright tank that's centered on x = 0, and just fills its height and its diameter.
pub view TankShape(size: TankSize) {
  (width, height) = (Int(size.diameter), Int(size.height))
  (side, leg) = (width / 2, width / 20)
  (bottom, shoulder, neck) = (height * 14 / 100, height * 89 / 100, height * 96 / 100)
  hatch = min(width / 6, height / 10)

  <g class="tank">
    for x in [-side, side - leg] key x {
      <rect class="fitting" x={x} y={-bottom} width={leg} height={bottom}/>
    }
    <rect
      class="fitting lid"
      x={-width / 7}
      y={-height}
      width={width * 2 / 7}
      height={height - shoulder}
    />
    <path
      class="steel"
      d="M {-side} {-bottom} V {-shoulder} L {-width / 7} {-neck} H {width / 7} L {side} {-shoulder} V {-bottom} L 0 {-bottom / 2} Z"
    />
    <rect class="jacket" x={-side} y={-height * 3 / 4} width={width} height={height / 4}/>
    <ellipse class="fitting" cx="0" cy={-height * 3 / 10} rx={hatch} ry={hatch * 3 / 4}/>
  </g>
}

// A tank with someone beside it, for a sense of its size.
pub view Portrait(size: TankSize) {
  top = max(3_200, max(size.height, size.diameter)) * 11 / 10

  <svg
    class="drawing portrait"
    viewBox="{-top * 3 / 4} {-top} {top * 3 / 2} {top}"
    preserveAspectRatio="xMidYMax meet"
    aria-hidden="true"
  >
    <g transform="translate(-300 0)">
      <TankShape size={size}/>
      <g class="person" transform="translate({size.diameter / 2 + 450} 0)">
        <circle cx="0" cy={115 - person_height} r="115"/>
        <path d="M -130 -1490 H 130 Q 225 -1490 230 -1380 L 245 -820 H 160 L 140 0 H 30 L 0 -760 L -30 0 H -140 L -160 -820 H -245 L -230 -1380 Q -225 -1490 -130 -1490 Z"/>
      </g>
    </g>
  </svg>
}
