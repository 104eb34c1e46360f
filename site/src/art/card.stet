// A souvenir necklace, laid out on a square card.
import math { pi, tau }
import ../rules/souvenir { Souvenir }
import ./pen { Pen, Point, disc, gold, ink, ivory, placed, stroke, write }
import ./sea { draw_sea }
import ./tooth { draw_bead }

pub const card_size = 800.0

const middle = Point { x: 400.0, y: 372.0 }
const radius = 262.0

pub fn draw_card(pen: Pen, souvenir: Souvenir) {
  draw_sea(pen, souvenir.name.waters, Point { x: card_size, y: card_size }, 0.0)
  placed(pen, middle, () => {
    disc(pen, 0.0, 0.0, radius, "#08233ab8")
    loop_path = "M0 {-radius} a{radius} {radius} 0 1 0 0.1 0"
    stroke(pen, loop_path, ink, 11.0)
    stroke(pen, loop_path, "#c9965e", 6.0)
    draw_teeth(pen, souvenir)
    draw_inscription(pen, souvenir)
  })

  write(pen, "A Shark's Spare Letters", middle.x, 768.0, 24.0, ivory)
}

// The teeth read from left to right along the bottom of the loop.
fn draw_teeth(pen: Pen, souvenir: Souvenir) {
  count = F64(souvenir.necklace.size)
  step = min(0.36, 0.94 * tau / count)
  for index, letter in souvenir.necklace {
    angle = ((count - 1.0) / 2.0 - F64(index)) * step
    placed(pen, on_loop(angle), scale: step * radius / 96.0, () => {
      draw_bead(pen, letter, turned: 1.0 + angle / pi)
    })

    for side in [-0.5, 0.5] {
      knot = on_loop(angle + side * step)
      disc(pen, knot.x, knot.y, 10.0, ink)
      disc(pen, knot.x, knot.y, 7.5, "#ff7f6b")
    }
  }
}

// The angle is measured clockwise from the bottom.
fn on_loop(angle: F64) -> Point { Point { x: -angle.sin(), y: angle.cos() } * radius }

fn draw_inscription(pen: Pen, souvenir: Souvenir) {
  title = souvenir.name.title()
  write(pen, title, 0.0, -62.0, min(58.0, 680.0 / F64(title.size)), ivory)
  for pearl in 0..3 {
    x = F64(pearl - 1) * 62.0
    is_earned = pearl < souvenir.pearls()
    disc(pen, x, -148.0, 23.0, if is_earned { "#f4e9ff" } else { "#ffffff22" })
    if is_earned { disc(pen, x - 7.0, -156.0, 7.0, "white") }
  }

  for line, words in souvenir.words.chunks(if souvenir.words.size > 4 { 3 } else { 2 }) {
    write(pen, words.join(" · "), 0.0, 12.0 + 44.0 * F64(line), 28.0, gold)
  }
}
