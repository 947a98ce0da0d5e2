// A vase with its stems in it.
import ../../share/stem { Stem }
import ./bloom { Bloom }

data Spot { x: F64, y: F64, scale: F64 }

// Sets the blooms out in arched rows, from the back to the front. The more there are, the smaller
// each is drawn.
fn spots(count: Int) -> List<Spot> {
  rows = if count <= 3 { 1 } else if count <= 10 { 2 } else { 3 }
  per_row = count.ceil_div(rows)
  scale = min(1.35, min(4.4 / F64(per_row), 2.3 / F64(rows)))
  List.filled_by(count, i => {
    row = i / per_row
    in_row = min(per_row, count - row * per_row)
    x = (F64(i % per_row) - F64(in_row - 1) / 2.0) * 49.0 * scale
    y = 54.0 + (F64(row) - F64(rows - 1) / 2.0) * 44.0 * scale + x * x / 420.0
    Spot { x, y, scale }
  })
}

// If there are no stems, outlines mark where the `wanted` ones would go.
pub view VaseDrawing(stems: List<Stem>, wanted: Int) {
  live places = spots(wanted)

  <svg class="drawing" class.vacant={stems.is_empty()} viewBox="-120 0 240 190" aria-hidden="true">
    for i, spot in @places key i {
      <path class="stalk" d="M0 140Q0 {spot.y + 55.0} {spot.x} {spot.y + 18.0 * spot.scale}"/>
    }
    if not stems.is_empty() { <Leaves/> }
    for i, spot in @places key i {
      <g transform="translate({spot.x} {spot.y}) rotate({spot.x / 4.0}) scale({spot.scale})">
        if stems.get(i) is some(stem) {
          <Bloom stage={stem.stage} color={stem.color}/>
        } else {
          <circle class="outline" r="18"/>
        }
      </g>
    }
    <path
      class="pot"
      d="M-17 128H17C11 138 9 146 10 156C11 168 15 176 22 184H-22C-15 176 -11 168 -10 156C-9 146 -11 138 -17 128Z"
    />
  </svg>
}

view Leaves() {
  for i, angle in [-68, -40, 44, 72] key i {
    <path
      class="leaf"
      d="M0 0C-11 -12 -10 -28 0 -40C10 -28 11 -12 0 0V-30"
      transform="translate(0 132) rotate({angle})"
    />
  }
}
