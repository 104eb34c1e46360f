// The snack that's in the shark's mouth, and the line of those that come after it.
import ../rules/snacks { Snack }
import ./motion { Chomp, blend }
import ./pen { Pen, Point, disc, ink, placed, write }
import ./snack { draw_snack }

const mouth = Point { x: 0.0, y: 339.0 }
const line_y = 44.0
const line_scale = 0.62

// Where a snack is when `left` remain, and `ahead` of those come before it.
fn position(ahead: Int, left: Int) -> Point {
  if ahead == 0 { return mouth }
  spacing = min(100.0, 690.0 / F64(left - 1))
  Point { x: (F64(ahead) - F64(left) / 2.0) * spacing, y: line_y }
}

fn size(ahead: Int) -> F64 {
  if ahead == 0 { 1.0 } else { line_scale }
}

// After a bite, each snack swims up from the place behind its own.
pub fn draw_parade(pen: Pen, snacks: [Snack], chomp: Chomp?, closure: F64, seconds: F64) {
  moved = chomp?.progress(0.4, 1.0) else 1.0
  for ahead, snack in reverse snacks {
    phase = F64(snacks.size - ahead) * 1.7
    var at = position(ahead + 1, snacks.size + 1).toward(position(ahead, snacks.size), moved)
    at.y += 3.0 * (seconds * 1.6 + phase).sin()

    // The snack in the mouth is pushed down as the jaws close.
    if ahead == 0 { at.y += 150.0 * closure * moved }
    placed(pen, at, scale: blend(size(ahead + 1), size(ahead), moved), () => {
      draw_snack(pen, snack, (seconds * 5.0 + phase).sin())
      if ahead > 0 { draw_length(pen, snack) }
    })
  }
}

fn draw_length(pen: Pen, snack: Snack) {
  disc(pen, 30.0, 40.0, 25.0, ink)
  disc(pen, 30.0, 40.0, 22.0, "white")
  write(pen, "{snack.length}", 30.0, 40.0, 33.0, ink)
}
