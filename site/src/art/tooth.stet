// One tooth, with its origin where the crown meets the root.
import math { pi }
import ../rules/teeth { Tooth, is_gold }
import ./pen { Pen, Point, disc, fill, gold, ink, ivory, outlined, placed, stroke, write }

const crown =
  "M-41 0 L-38 -13 -40 -17 -34 -29 -36 -34 -29 -45 -30 -50 -22 -60 -22 -66 -14 -75 0 -98"
    + " 14 -75 22 -66 22 -60 30 -50 29 -45 36 -34 34 -29 40 -17 38 -13 41 0 Z"

const crown_shadow = "M0 -98 L22 -62 35 -31 41 0 H29 Q24 -50 0 -98 Z"
const root = "M-41 -2 H41 Q43 22 28 22 H-28 Q-43 22 -41 -2 Z"
const crack = "M-11 -78 L-1 -73 -7 -66 4 -60"

const letter_size = 48.0
const letter_height = 30.0
const pip_spacing = 21.0
const spent_pip = "#ff4d4d"

// A picked tooth shows the point that the bite will cost. `is_next` marks the spare that it will
// bring forward.
pub fn draw_tooth(pen: Pen, tooth: Tooth, is_picked: Bool, is_next: Bool) {
  if is_picked or is_next { stroke(pen, "{crown} {root}", "#5ff5e0", 14.0) }
  outlined(pen, root, "#f1dfc0")
  draw_crown(pen, tooth.letter)
  write(pen, "{Char(tooth.letter)}", 0.0, -letter_height, letter_size, ink)
  if tooth.wear == 1 { stroke(pen, crack, "#14293d99", 2.0) }
  for pip in 0..tooth.wear {
    x = (F64(pip) - F64(tooth.wear - 1) / 2.0) * pip_spacing
    disc(pen, x, 10.5, 7.0, if is_picked and pip == tooth.wear - 1 { spent_pip } else { ink })
  }
}

// A fallen tooth. When it's fully `turned` it hangs point down, with its letter still upright.
pub fn draw_bead(pen: Pen, letter: u8, turned: F64 = 1.0) {
  angle = pi * turned
  placed(pen, Point {}, angle: angle, () => draw_crown(pen, letter))
  (x, y) = (letter_height * angle.sin(), -letter_height * angle.cos())
  write(pen, "{Char(letter)}", x, y, letter_size, ink)
}

fn draw_crown(pen: Pen, letter: u8) {
  fill(pen, crown, if is_gold(letter) { gold } else { ivory })
  fill(pen, crown_shadow, "#7a4b1a22")
  stroke(pen, crown, ink, 3.0)
}
