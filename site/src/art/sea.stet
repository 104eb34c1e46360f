// The water behind the shark. It's drawn in the window's pixels.
import ../rules/waters { Waters }
import ./pen { Pen, Point, disc, fill, placed, shade, stroke }

data Colors { surface: Str, depths: Str, weed: Str, light: Str }

fn colors_of(waters: Waters) -> Colors {
  match waters {
    :lagoon => Colors { surface: "#4fd6d2", depths: "#1179a3", weed: "#0f7f7a", light: "#ffffff30" }
    :reef => Colors { surface: "#35a7e8", depths: "#23408f", weed: "#b4509a", light: "#ffffff26" }
    :wreck => Colors { surface: "#2f8583", depths: "#0a2a3a", weed: "#17503f", light: "#e6ffc41c" }
    :abyss => Colors { surface: "#1c2662", depths: "#05071c", weed: "#3b2a7a", light: "#8fa8ff12" }
    :daily => Colors { surface: "#f2a07b", depths: "#35408f", weed: "#2c3379", light: "#fff1c430" }
  }
}

pub fn draw_sea(pen: Pen, waters: Waters, size: Point, seconds: F64) {
  colors = colors_of(waters)
  shade(pen, "M0 0 H{size.x} V{size.y} H0 Z", (0.0, colors.surface), (size.y, colors.depths))
  for ray in 0..7 { draw_ray(pen, ray, size, seconds, colors.light) }
  for fish in 0..14 { draw_far_fish(pen, fish, size, seconds) }
  for weed in 0..(size.x / 46.0).to_int_clamped(0, 80) {
    draw_weed(pen, weed, size, seconds, colors.weed)
  }

  for bubble in 0..36 { draw_bubble(pen, bubble, size, seconds) }
}

// A number from 0 to 1 that looks random, and is the same in every frame.
pub fn scatter(index: Int, salt: Int) -> F64 {
  ((F64(index) * 127.1 + F64(salt) * 311.7).sin() * 43758.5453).floor_mod(1.0)
}

fn draw_ray(pen: Pen, ray: Int, size: Point, seconds: F64, color: Str) {
  x = size.x * (F64(ray) + scatter(ray, 1)) / 6.5
  lean = -0.2 * size.y + 40.0 * (seconds * 0.25 + F64(ray)).sin()
  width = 30.0 + 70.0 * scatter(ray, 2)
  path = "M{x} 0 h{width} l{lean + width} {size.y} h{-3.0 * width} Z"
  shade(pen, path, (0.0, color), (size.y * 0.9, "#ffffff00"))
}

fn draw_far_fish(pen: Pen, fish: Int, size: Point, seconds: F64) {
  travelled = scatter(fish, 3) * size.x + seconds * (10.0 + 16.0 * scatter(fish, 4))
  x = size.x + 40.0 - travelled.floor_mod(size.x + 80.0)
  y = size.y * (0.25 + 0.45 * scatter(fish, 5)) + 5.0 * (seconds + F64(fish)).sin()
  placed(pen, Point { x, y }, scale: 0.6 + scatter(fish, 6), () => {
    fill(pen, "M-14 0 Q-2 -9 10 -1 L18 -7 V7 L10 1 Q-2 9 -14 0 Z", "#061c3330")
  })
}

fn draw_weed(pen: Pen, weed: Int, size: Point, seconds: F64, color: Str) {
  x = 46.0 * (F64(weed) + scatter(weed, 7))
  reach = size.y * (0.08 + 0.14 * scatter(weed, 8))
  sway = 16.0 * (seconds * 0.7 + F64(weed)).sin()
  path = "M{x} {size.y + 10.0} q{24.0 - sway} {-reach / 2.0} 0 {-reach} t{sway} {-reach}"
  stroke(pen, path, color, 8.0 + 9.0 * scatter(weed, 9))
}

fn draw_bubble(pen: Pen, bubble: Int, size: Point, seconds: F64) {
  risen = scatter(bubble, 10) * size.y + seconds * (14.0 + 30.0 * scatter(bubble, 11))
  x = size.x * scatter(bubble, 12) + 8.0 * (seconds * 0.9 + F64(bubble)).sin()
  y = size.y + 10.0 - risen.floor_mod(size.y + 20.0)
  disc(pen, x, y, 1.5 + 4.0 * scatter(bubble, 13), "#ffffff38")
}
