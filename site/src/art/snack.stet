// The snacks. Each faces left, and fits in a box of about 110 by 76 around the origin.
import math { tau }
import ../rules/snacks { Snack }
import ./pen { Pen, Point, both_sides, disc, fill, ink, outlined, placed, stroke }

// `wiggle` swings between -1 and 1.
pub fn draw_snack(pen: Pen, snack: Snack, wiggle: F64) {
  match snack {
    :cod => draw_fish(pen, "#c9b36b", "#97823f", wiggle)
    :eel => draw_eel(pen, wiggle)
    :boot => draw_boot(pen)
    :crab => draw_crab(pen, wiggle)
    :tuna => draw_fish(pen, "#5b8fe0", "#ffd34d", wiggle)
    :jelly => draw_jelly(pen, wiggle)
    :squid => draw_squid(pen, wiggle)
    :puffer => draw_puffer(pen, wiggle)
    :shrimp => draw_shrimp(pen, wiggle)
  }
}

fn draw_eye(pen: Pen, x: F64, y: F64) {
  disc(pen, x, y, 8.0, ink)
  disc(pen, x, y, 6.0, "white")
  disc(pen, x - 1.0, y + 0.5, 3.2, ink)
}

// A thick line with an outline, for a leg or a tentacle.
fn draw_limb(pen: Pen, path: Str, color: Str, width: F64) {
  stroke(pen, path, ink, width + 5.0)
  stroke(pen, path, color, width)
}

fn draw_fish(pen: Pen, color: Str, fin_color: Str, wiggle: F64) {
  outlined(pen, "M28 0 L54 {-20.0 + 4.0 * wiggle} Q46 0 54 {20.0 + 4.0 * wiggle} Z", fin_color)
  outlined(pen, "M-14 -20 Q0 -40 18 -30 L14 -14 Z", fin_color)
  body = "M-50 2 C-34 -32 14 -28 36 0 C14 28 -34 30 -50 2 Z"
  fill(pen, body, color)
  fill(pen, "M-46 8 Q0 12 32 4 C10 28 -30 28 -46 8 Z", "#ffffffa0")
  stroke(pen, body, ink, 3.0)
  outlined(pen, "M-10 2 l17 {-5.0 + 2.0 * wiggle} l-3 15 Z", fin_color, 2.0)
  draw_eye(pen, -30.0, -4.0)
}

fn draw_eel(pen: Pen, wiggle: F64) {
  body = "M-40 -6 C-20 {-24.0 + 4.0 * wiggle} -12 20 8 14 S30 {-22.0 - 6.0 * wiggle} 48 0"
  draw_limb(pen, body, "#7fd06a", 20.0)
  stroke(pen, body, "#c9f29b", 5.0)
  draw_eye(pen, -38.0, -10.0)
}

fn draw_boot(pen: Pen) {
  outlined(pen, "M0 -32 H34 L36 22 H-40 C-46 0 -22 2 -2 -6 Z", "#b07a48")
  outlined(pen, "M-42 22 H38 V32 H16 V28 H8 L4 32 H-42 Z", "#5d4030")
  outlined(pen, "M-3 -36 H37 V-27 H-3 Z", "#d9a871")
  stroke(pen, "M1 -18 h11 M0 -9 h11 M-10 -2 l8 7", "#fff3d6", 3.0)
}

fn draw_crab(pen: Pen, wiggle: F64) {
  shell = "#ff6f52"
  both_sides(pen, () => {
    draw_limb(pen, "M24 12 q16 0 22 12 M20 18 q12 4 14 14 M24 2 q16 -2 16 -14", shell, 3.5)
    placed(pen, Point { x: 40.0, y: -12.0 }, angle: 0.25 * wiggle, () => {
      outlined(pen, "M0 2 C-16 -2 -14 -20 -5 -24 L0 -11 L7 -24 C16 -18 15 -2 0 2 Z", shell)
    })
  })

  outlined(pen, "M-30 8 C-30 -18 30 -18 30 8 C30 30 -30 30 -30 8 Z", shell)
  stroke(pen, "M-7 10 q7 6 14 0", ink, 2.5)
  both_sides(pen, () => draw_eye(pen, 11.0, -12.0))
}

fn draw_jelly(pen: Pen, wiggle: F64) {
  for x in [-20, -7, 7, 20] {
    draw_limb(pen, "M{x} 4 q{7.0 * wiggle + 4.0} 8 0 15 t0 15", "#f3c6ff", 3.5)
  }

  bell = "M-34 4 C-36 -48 36 -48 34 4 q-8 9 -17 0 q-8 9 -17 0 q-8 9 -17 0 q-8 9 -17 0 Z"
  outlined(pen, bell, "#d58cf5")
  both_sides(pen, () => draw_eye(pen, 11.0, -12.0))
}

fn draw_squid(pen: Pen, wiggle: F64) {
  skin = "#ff9dbb"
  for y in [-10, -3, 4, 11] {
    draw_limb(pen, "M14 {y} q10 {F64(y) + 5.0 * wiggle} 20 {y / 2} t18 {y}", skin, 4.0)
  }

  outlined(pen, "M-54 0 L-28 -27 L-20 0 L-28 27 Z", "#f0709a")
  outlined(pen, "M-48 0 C-26 -20 0 -20 16 -15 Q24 0 16 15 C0 20 -26 20 -48 0 Z", skin)
  draw_eye(pen, 5.0, -2.0)
}

fn draw_puffer(pen: Pen, wiggle: F64) {
  outlined(pen, "M26 0 L50 {-13.0 + 3.0 * wiggle} v26 Z", "#f29a38")
  for spike in 0..14 {
    placed(pen, Point {}, angle: tau * F64(spike) / 14.0, () => {
      outlined(pen, "M-5 -26 L0 -38 L5 -26 Z", "#fff0b8", 2.0)
    })
  }

  outlined(pen, "M-29 0 a29 29 0 0 1 58 0 a29 29 0 0 1 -58 0", "#ffc857")
  fill(pen, "M-26 8 Q0 16 26 8 A27 27 0 0 1 -26 8", "#fff0b8")
  disc(pen, -22.0, 7.0, 3.0, ink)
  draw_eye(pen, -12.0, -8.0)
}

fn draw_shrimp(pen: Pen, wiggle: F64) {
  shell = "#ffa070"
  stroke(pen, "M-36 -14 Q-56 {-34.0 + 4.0 * wiggle} -20 -36 M-36 -10 Q-58 0 -48 20", shell, 2.5)
  draw_limb(pen, "M-18 0 l-5 12 M-7 0 l-3 13 M4 2 l-3 11", shell, 2.0)
  outlined(pen, "M18 22 L-4 18 L2 28 L-2 37 Z", "#ff7a4d")
  outlined(
    pen,
    "M-44 -10 C-14 -38 44 -28 42 6 C40 24 26 30 14 28 C28 14 20 0 0 2 Q-30 6 -44 -10 Z",
    shell,
  )
  stroke(pen, "M-4 -23 q6 12 0 24 M18 -21 q2 12 -7 22 M37 -8 l-15 15", "#d2572d", 2.5)
  draw_eye(pen, -24.0, -12.0)
}
