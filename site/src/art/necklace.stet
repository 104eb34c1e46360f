// The fallen teeth, on a cord across the shark's chest.
import math { pi }
import ./layout { Layout }
import ./motion { Chomp, blend }
import ./pen { Pen, Point, placed, stroke }
import ./tooth { draw_bead }

const half_span = 392.0
const sag = 46.0

fn cord_point(layout: Layout, x: F64) -> Point {
  Point { x, y: layout.chin() + 46.0 - sag * (x / half_span).powi(2) }
}

// Teeth shrink to make room. `count` is fractional while new ones are arriving.
fn bead_spacing(count: F64) -> F64 { min(44.0, 660.0 / max(count, 1.0)) }

fn bead_point(layout: Layout, index: Int, count: F64) -> Point {
  cord_point(layout, (F64(index) - (count - 1.0) / 2.0) * bead_spacing(count))
}

pub fn draw_necklace(pen: Pen, layout: Layout, letters: [u8], chomp: Chomp?) {
  end = cord_point(layout, half_span)
  stroke(pen, "M{-end.x} {end.y} Q0 {end.y + 2.0 * sag} {end.x} {end.y}", "#8a5a34", 5.0)

  settled = chomp?.before.necklace.size else letters.size
  count = blend(F64(settled), F64(letters.size), chomp?.progress(0.3, 0.9) else 1.0)
  scale = bead_spacing(count) / 90.0
  for index, letter in letters {
    // A new tooth hops out of its socket, and turns over on its way to the cord.
    var at = bead_point(layout, index, count), flown = 1.0
    if index >= settled and chomp is some(bite) {
      delay = 0.06 * F64(index - settled)
      flown = bite.progress(0.25 + delay, 1.0 + delay)
      socket = layout.socket(bite.shed_columns()[index - settled], 0)
      at = socket.toward(at, flown * flown) - Point { y: 70.0 * (pi * flown).sin() }
    }

    slope = -2.0 * sag * at.x / half_span.powi(2)
    placed(pen, at, scale: blend(1.0, scale, flown), angle: slope.atan() * flown, () => {
      draw_bead(pen, letter, turned: flown)
    })
  }
}
