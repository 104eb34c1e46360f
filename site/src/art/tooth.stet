// One tooth, with its origin where the crown meets the root.
import ../rules/teeth { Tooth, is_gold }
import ./pen { Pen, disc, fill, gold, ink, ivory, outlined, stroke, write }

const crown =
  "M-41 0 L-38 -13 -40 -17 -34 -29 -36 -34 -29 -45 -30 -50 -22 -60 -22 -66 -14 -75 0 -98"
    + " 14 -75 22 -66 22 -60 30 -50 29 -45 36 -34 34 -29 40 -17 38 -13 41 0 Z"

const crown_shadow = "M0 -98 L22 -62 35 -31 41 0 H29 Q24 -50 0 -98 Z"
const root = "M-41 -2 H41 Q43 22 28 22 H-28 Q-43 22 -41 -2 Z"
const crack = "M-11 -78 L-1 -73 -7 -66 4 -60"

const pip_spacing = 21.0
const spent_pip = "#ff4d4d"

// If the tooth is in the word, the point that the bite will cost is marked.
pub fn draw_tooth(pen: Pen, tooth: Tooth, is_picked: Bool = false) {
  if is_picked { stroke(pen, "{crown} {root}", "#5ff5e0", 14.0) }
  outlined(pen, root, "#f1dfc0")
  draw_crown(pen, tooth.letter)
  if tooth.wear == 1 { stroke(pen, crack, "#14293d99", 2.0) }
  for pip in 0..tooth.wear {
    x = (F64(pip) - F64(tooth.wear - 1) / 2.0) * pip_spacing
    disc(pen, x, 10.5, 7.0, if is_picked and pip == tooth.wear - 1 { spent_pip } else { ink })
  }
}

pub fn draw_crown(pen: Pen, letter: u8) {
  fill(pen, crown, if is_gold(letter) { gold } else { ivory })
  fill(pen, crown_shadow, "#7a4b1a22")
  stroke(pen, crown, ink, 3.0)
  write(pen, "{Char(letter)}", 0.0, -27.0, 48.0, ink)
}
