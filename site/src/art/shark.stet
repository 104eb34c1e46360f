// The shark, seen from the front as it rises with its mouth open.
import ./layout { Layout, gum_line }
import ./pen {
  Pen, Point, both_sides, disc, fill, ink, ivory, outlined, placed, rounded_box, shade, stroke,
}

const skin = "#5f88a8"
const dark_skin = "#41688a"
const gum = "#e8738a"
const upper_lip = 256.0

// Far enough down to leave any window.
const body_end = 2400.0

// Everything that's behind the teeth.
pub fn draw_body(pen: Pen, layout: Layout, seconds: F64) {
  both_sides(pen, () => draw_fin(pen, seconds))
  draw_head(pen)
  both_sides(pen, () => {
    draw_gills(pen)
    draw_eye(pen, seconds)
    stroke(pen, "M22 192 q14 0 22 14", ink, 5.0)
  })

  draw_mouth(pen)
  draw_gums(pen, layout)
}

fn draw_fin(pen: Pen, seconds: F64) {
  placed(pen, Point { x: 370.0, y: 680.0 }, angle: 0.04 * (seconds * 1.1).sin(), () => {
    outlined(pen, "M-20 -60 C110 -30 230 70 286 216 C180 150 70 140 -20 170 Z", dark_skin, 4.0)
  })
}

fn draw_head(pen: Pen) {
  back = "M-330 {body_end} C-380 1200 -402 820 -396 600 C-390 300 -190 190 -34 108 Q0 92 34 108"
    + " C190 190 390 300 396 600 C402 820 380 1200 330 {body_end} Z"
  shade(pen, back, (110.0, "#7ba4c2"), (700.0, skin))
  stroke(pen, back, ink, 4.0)

  belly = "M-270 {body_end} C-320 1200 -366 820 -362 560 C-358 360 -280 268 -160 236"
    + " C-90 222 -56 146 0 146 C56 146 90 222 160 236 C280 268 358 360 362 560"
    + " C366 820 320 1200 270 {body_end} Z"
  shade(pen, belly, (200.0, "#f7fbfd"), (1200.0, "#b5cfe0"))
}

fn draw_gills(pen: Pen) {
  for slit in 0..3 {
    stroke(pen, "M371 {600 + slit * 30} q9 12 18 8", dark_skin, 4.0)
  }
}

fn draw_eye(pen: Pen, seconds: F64) {
  placed(pen, Point { x: 158.0, y: 204.0 }, () => {
    if seconds.floor_mod(5.0) > 4.86 { return stroke(pen, "M-22 2 q22 12 44 0", ink, 5.0) }
    disc(pen, 0.0, 0.0, 28.0, ink)
    disc(pen, 0.0, 0.0, 24.5, "white")
    disc(pen, -6.0, 6.0, 14.0, ink)
    disc(pen, -10.0, 1.0, 4.5, "white")
  })
}

fn draw_mouth(pen: Pen) {
  arch = "M-330 {gum_line + 10.0} C-346 340 -230 {upper_lip} 0 {upper_lip}"
    + " C230 {upper_lip} 346 340 330 {gum_line + 10.0}"
  shade(pen, arch, (upper_lip, "#2a0a1c"), (gum_line, "#7a1f3d"))
  both_sides(pen, () => {
    for tooth in 0..6 { draw_upper_tooth(pen, 0.06 + F64(tooth) * 0.115) }
  })

  stroke(pen, arch, ink, 22.0)
  stroke(pen, arch, gum, 15.0)
}

// `along` runs from 0 in the middle of the upper lip to 1 at its corner.
fn draw_upper_tooth(pen: Pen, along: F64) {
  (near, middle, far) =
    (3.0 * (1.0 - along).powi(2) * along, 3.0 * (1.0 - along) * along.powi(2), along.powi(3))
  x = near * 230.0 + middle * 346.0 + far * 330.0
  y = upper_lip + middle * (340.0 - upper_lip) + far * (gum_line + 10.0 - upper_lip)
  placed(pen, Point { x, y }, scale: 1.0 - along * 0.5, angle: along * 1.2, () => {
    outlined(pen, "M-27 0 Q-16 26 0 40 Q16 26 27 0 Z", ivory)
  })
}

// The gums are cut away, to show a groove for each column's spares.
fn draw_gums(pen: Pen, layout: Layout) {
  chin = layout.chin()
  gums = "M-339 {gum_line} H339 V{chin - 56.0} Q339 {chin} 270 {chin} H-270"
    + " Q-339 {chin} -339 {chin - 56.0} Z"
  shade(pen, gums, (gum_line, gum), (chin, "#cf5573"))
  stroke(pen, gums, ink, 4.0)
  for column in 0..layout.columns {
    groove = rounded_box(
      layout.column_x(column) - 33.0,
      gum_line + 4.0,
      66.0,
      chin - gum_line - 16.0,
      20.0,
    )
    fill(pen, groove, "#7a1f3d66")
  }
}
