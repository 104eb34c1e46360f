// The shark, seen from the front as it rises with its mouth open.
import ../rules/standing { Standing }
import ./layout { Layout, gum_line }
import ./pen {
  Pen, Point, both_sides, disc, fill, ink, ivory, outlined, placed, rounded_box, shade, stroke,
}

const skin = "#5f88a8"
const dark_skin = "#41688a"
const gum = "#e8738a"
const upper_lip = 256.0
const mouth_corner = gum_line + 10.0

// Far enough down to leave any window.
const body_end = 2400.0

// `closure` runs from 0 for a mouth that's wide open to 1 for one that's shut.
pub data Pose { standing: Standing, closure: F64, seconds: F64 }

// Everything that's behind the letters.
pub fn draw_shark(pen: Pen, layout: Layout, pose: Pose) {
  drop = 186.0 * pose.closure
  both_sides(pen, () => draw_fin(pen, pose))
  draw_head(pen, drop)
  both_sides(pen, () => {
    for slit in 0..3 {
      stroke(pen, "M369 {550 + slit * 26} q9 12 18 8", dark_skin, 4.0)
    }

    placed(pen, Point { x: 158.0, y: 204.0 + drop * 0.7 }, () => draw_eye(pen, pose))
    stroke(pen, "M22 {192.0 + drop * 0.7} q14 0 22 14", ink, 5.0)
  })

  draw_mouth(pen, drop)
  draw_gums(pen, layout)
}

fn draw_fin(pen: Pen, pose: Pose) {
  angle = 0.04 * (pose.seconds * 1.1).sin() - 0.3 * pose.closure
  placed(pen, Point { x: 370.0, y: 680.0 }, angle: angle, () => {
    outlined(pen, "M-60 -70 C110 -30 230 70 286 216 C180 150 70 140 -90 180 Z", dark_skin, 4.0)
  })
}

// The snout comes down less far than the upper lip does.
fn draw_head(pen: Pen, drop: F64) {
  (snout, cheek) = (108.0 + drop * 0.6, 300.0 + drop * 0.35)
  back =
    "M-330 {body_end} C-380 1200 -402 820 -396 600 C-390 {cheek} -190 {snout + 82.0} -34 {snout}"
      + " q34 -16 68 0 C190 {snout + 82.0} 390 {cheek} 396 600 C402 820 380 1200 330 {body_end} Z"
  shade(pen, back, (snout, "#7ba4c2"), (700.0, skin))
  stroke(pen, back, ink, 4.0)

  (brow, jowl) = (236.0 + drop * 0.75, 360.0 + drop * 0.4)
  belly =
    "M-270 {body_end} C-320 1200 -366 820 -362 560 C-358 {jowl} -280 {brow + 32.0} -160 {brow}"
      + " c70 -14 104 -90 160 -90 s90 76 160 90 C280 {brow + 32.0} 358 {jowl} 362 560"
      + " C366 820 320 1200 270 {body_end} Z"
  shade(pen, belly, (200.0, "#f7fbfd"), (1200.0, "#b5cfe0"))
}

fn draw_eye(pen: Pen, pose: Pose) {
  if pose.standing == :finished {
    disc(pen, 34.0, 52.0, 20.0, "#ff8fa880")
    return stroke(pen, "M-22 8 q22 -30 44 0", ink, 7.0)
  }

  if pose.closure > 0.5 { return stroke(pen, "M18 -14 L-16 2 L20 14", ink, 7.0) }
  if pose.seconds.floor_mod(5.0) > 4.86 { return stroke(pen, "M-22 2 q22 12 44 0", ink, 5.0) }
  disc(pen, 0.0, 0.0, 28.0, ink)
  disc(pen, 0.0, 0.0, 24.5, "white")
  if pose.standing == :stuck {
    return stroke(pen, "M-10 -10 l20 20 M10 -10 l-20 20", ink, 6.0)
  }

  disc(pen, -6.0, 6.0, 14.0, ink)
  disc(pen, -10.0, 1.0, 4.5, "white")
}

fn draw_mouth(pen: Pen, drop: F64) {
  (lip, bend) = (upper_lip + drop, 340.0 + drop * 0.55)
  arch = "M-330 {mouth_corner} C-346 {bend} -230 {lip} 0 {lip} S346 {bend} 330 {mouth_corner}"
  shade(pen, arch, (lip, "#2a0a1c"), (gum_line, "#7a1f3d"))
  both_sides(pen, () => {
    for tooth in 0..6 { draw_upper_tooth(pen, 0.06 + F64(tooth) * 0.115, lip, bend) }
  })

  stroke(pen, arch, ink, 22.0)
  stroke(pen, arch, gum, 15.0)
}

// `along` follows the arch's curve, from 0 in the middle to 1 at the corner of the mouth.
fn draw_upper_tooth(pen: Pen, along: F64, lip: F64, bend: F64) {
  rest = 1.0 - along
  at = Point { y: lip } * rest.powi(3)
    + Point { x: 230.0, y: lip } * (3.0 * rest * rest * along)
    + Point { x: 346.0, y: bend } * (3.0 * rest * along * along)
    + Point { x: 330.0, y: mouth_corner } * along.powi(3)
  placed(pen, at, scale: 1.0 - along * 0.5, angle: along * (mouth_corner - lip) / 250.0, () => {
    outlined(pen, "M-27 0 Q-16 26 0 40 Q16 26 27 0 Z", ivory)
  })
}

// The gums are cut away, to show a groove for each column's spares.
fn draw_gums(pen: Pen, layout: Layout) {
  chin = layout.chin()
  gums = "M-339 {gum_line} H339 V{chin - 56.0} Q339 {chin} 270 {chin} H-270"
    + " Q-339 {chin} -339 {chin - 56.0} Z"
  shade(pen, gums, (gum_line, gum), (chin, "#cf5573"))
  stroke(pen, gums, ink, 4.0)
  for column in 0..layout.columns {
    groove = rounded_box(
      layout.column_x(column) - 33.0,
      gum_line + 4.0,
      66.0,
      chin - gum_line - 16.0,
      20.0,
    )
    fill(pen, groove, "#7a1f3d66")
  }
}
