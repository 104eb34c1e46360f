// Helpers that read colors, teeth and numbers back from a canvas's pixels. The teeth's places are
// worked out by hand for seven columns, in the stage's units: 720 across, with 0 in the middle.
import test_tabs { BrowserTab, TestColor, css, wait }
import ./browsing { labeled_jaw, open_game }

pub const dark = "#14293d"
pub const ivory = "#fffaf0"
pub const gold = "#ffcf4a"
pub const glow = "#5ff5e0"

// The window is tall, so that the small letters have enough pixels to be told apart.
pub fn open_large(address: Str) -> BrowserTab {
  tab = open_game(address)
  tab.set_frame_rate(1)
  tab.resize(1700, 1300)
  wait(1s)
  tab
}

// A canvas, as it's seen from an origin that may have been moved, scaled and turned.
pub type Canvas { tab: BrowserTab, target: Text, x: F64, y: F64, scale: F64, angle: F64 = 0.0 }

pub fn Canvas.new(tab: BrowserTab) -> Canvas {
  stage = tab.bounding_box(css("#stage"))
  (x, scale) = (stage.x + stage.width / 2.0, stage.width / 720.0)
  Canvas { tab, target: css("#picture"), x, y: stage.y, scale }
}

// The open souvenir card is 800 units square, with 0 at its top left corner.
pub fn card_canvas(tab: BrowserTab) -> Canvas {
  target = css("#keepsake")
  Canvas { tab, target, x: 0.0, y: 0.0, scale: tab.bounding_box(target).width / 800.0 }
}

// The same canvas, as it's seen from another origin. The angle is clockwise.
pub fn Canvas.from(self, x: F64, y: F64, scale: F64 = 1.0, angle: F64 = 0.0) -> Canvas {
  Canvas {
    ..self,
    x: @x + (x * @angle.cos() - y * @angle.sin()) * @scale,
    y: @y + (x * @angle.sin() + y * @angle.cos()) * @scale,
    scale: @scale * scale,
    angle: @angle + angle,
  }
}

// A color as CSS writes it, which has its opacity too unless it's opaque.
pub fn Canvas.color(self, x: F64, y: F64) -> Text {
  point = @from(x, y)
  TestColor { r, g, b, a } = @tab.color_at(@target, point.x, point.y)
  "#{r.hex(2)}{g.hex(2)}{b.hex(2)}{if a == 255 { "" } else { a.hex(2) }}"
}

// How much ink there is, from 0 to 1, at each point of a grid that is five across.
pub type Shape = List<F64>

fn Canvas.shape(self, x: F64, y: F64, width: F64, height: F64, rows: Int) -> Shape {
  List.filled_by(5 * rows, at => {
    (across, down) = (F64(at % 5) / 4.0 - 0.5, F64(at / 5) / F64(rows - 1) - 0.5)
    red = @color(x + across * width, y + down * height)[1..3].parse_digits(16) else panic("not hex")
    1.0 - F64(red) / 255.0
  })
}

// What each letter or digit looks like.
pub type Alphabet = Map<Char, Shape>

// The symbol that best matches any of these looks at one place.
pub fn closest(alphabet: Alphabet, looks: [Shape]) -> Char {
  distances =
    looks.flat_map(look => alphabet.map((symbol, known) => (distance(known, look), symbol)))
  (distances.min_by(((apart, _)) => apart) else panic("there's nothing to compare")).1
}

fn distance(one: Shape, other: Shape) -> F64 {
  List.filled_by(one.size, at => (one[at] - other[at]).powi(2)).sum()
}

pub fn column_x(column: Int) -> F64 { 90.0 * F64(column - 3) }

pub data DrawnTooth { shape: Shape, dots: Int, is_gold: Bool }

pub fn Canvas.tooth(self, column: Int, row: Int) -> DrawnTooth? {
  x = column_x(column)
  (y, scale) = if row == 0 { (548.0, 1.0) } else { (562.0 + 66.0 * F64(row), 0.56) }
  crown = @color(x - 8.0 * scale, y - 56.0 * scale)
  if crown != ivory and crown != gold { return none }

  // One or three dots are at other places than two are.
  places = [-21.0, -10.5, 0.0, 10.5, 21.0]
  DrawnTooth {
    // The last row is below the line, where a J may differ from an I.
    shape: @shape(x, y - 26.5 * scale, 30.0 * scale, 35.0 * scale, 6),
    dots: places.count(offset => @color(x + offset * scale, y + 10.5 * scale) == dark),
    is_gold: crown == gold,
  }
}

// Fonts differ between machines, so what a letter looks like is learned from the front teeth.
pub fn learn_front_row(tab: BrowserTab, edit alphabet: Alphabet) {
  canvas = Canvas(tab)
  for column, teeth in labeled_jaw(tab).words().list() {
    letter = Char(teeth[0])
    if alphabet.has(letter) or canvas.tooth(column, 0) is not some(tooth) { continue }
    alphabet[letter] = tooth.shape
  }
}

pub data DrawnBead { shape: Shape, is_gold: Bool }

// The fallen tooth that hangs down from the origin. Its letter is turned by `letter_angle`.
pub fn Canvas.bead(self, letter_angle: F64 = 0.0) -> DrawnBead? {
  crown = @color(4.0, 68.0)
  if crown != ivory and crown != gold { return none }
  letter = @from(0.0, 30.0, angle: letter_angle)
  DrawnBead { shape: letter.shape(0.0, 3.5, 30.0, 35.0, 6), is_gold: crown == gold }
}

const drawn_digits = """
  ####. ..##. ##### .####
  ...## .###. ##... ##...
  ...## .###. ####. ####.
  .###. #.##. #..## ##.##
  ...## ##### ....# #...#
  ...## ##### ...## ##.##
  ####. ..##. ####. .###.
  """

fn digits() -> Alphabet {
  Map.of([0, 1, 2, 3], at => {
    cells = drawn_digits.lines().flat_map(line => line.bytes[6 * at..6 * at + 5])
    (Char(u8(at) + '3'), cells.map(cell => if cell == '#' { 1.0 } else { 0.0 }))
  })
}

// The number on the snack that's lined up at x. Snacks bob, so this looks for the foot of its disc.
pub fn Canvas.snack_number(self, x: F64) -> Char? {
  foot = try List
    .filled_by(20, step => 88.0 - 0.5 * F64(step))
    .first_where(y => @color(x + 18.6, y) == "#ffffff")

  // Text is moved to the nearest pixel, so its middle may be a little higher or lower.
  closest(digits(), [12.4, 13.2, 14.0].map(rise => @shape(x + 18.6, foot - rise, 9.0, 12.5, 7)))
}
