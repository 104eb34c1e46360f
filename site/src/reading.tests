// Reads teeth and numbers back from the canvas's pixels. The places are worked out by hand for a
// jaw of seven columns, in the stage's units: 720 across, with 0 in the middle.
import test_tabs { BoundingBox, BrowserTab, TestColor, css }

pub type Canvas { tab: BrowserTab, stage: BoundingBox }

pub fn Canvas.new(tab: BrowserTab) -> Canvas {
  Canvas { tab, stage: tab.bounding_box(css("#stage")) }
}

pub fn Canvas.color(self, x: F64, y: F64) -> Text {
  scale = @stage.width / 720.0
  TestColor { r, g, b, .. } =
    @tab.color_at(css("#picture"), @stage.x + (x + 360.0) * scale, @stage.y + y * scale)
  "#{Int(r).hex(2)}{Int(g).hex(2)}{Int(b).hex(2)}"
}

// How much ink there is, from 0 to 1, at each point of a grid that is five across.
pub type Shape = List<F64>

fn Canvas.shape(self, x: F64, y: F64, width: F64, height: F64, rows: Int) -> Shape {
  List.filled_by(5 * rows, at => {
    (across, down) = (F64(at % 5) / 4.0 - 0.5, F64(at / 5) / F64(rows - 1) - 0.5)
    red = @color(x + across * width, y + down * height)[1..3].parse_digits(16) else panic("not hex")
    1.0 - F64(red) / 255.0
  })
}

// What each letter or digit looks like.
pub type Alphabet = Map<Char, Shape>

// The symbol that best matches any of these looks at one place.
pub fn closest(alphabet: Alphabet, looks: [Shape]) -> Char {
  distances =
    looks.flat_map(look => alphabet.map((symbol, known) => (distance(known, look), symbol)))
  (distances.min_by(((apart, _)) => apart) else panic("there's nothing to compare")).1
}

fn distance(one: Shape, other: Shape) -> F64 {
  List.filled_by(one.size, at => (one[at] - other[at]).powi(2)).sum()
}

pub fn column_x(column: Int) -> F64 { 90.0 * F64(column - 3) }

pub data DrawnTooth { shape: Shape, dots: Int, is_gold: Bool }

pub fn Canvas.tooth(self, column: Int, row: Int) -> DrawnTooth? {
  x = column_x(column)
  (y, scale) = if row == 0 { (548.0, 1.0) } else { (562.0 + 66.0 * F64(row), 0.56) }
  crown = @color(x - 8.0 * scale, y - 56.0 * scale)
  if crown is not "#fffaf0" | "#ffcf4a" { return none }

  // One or three dots are at other places than two are.
  places = [-21.0, -10.5, 0.0, 10.5, 21.0]
  DrawnTooth {
    // The last row is below the line, where a J may differ from an I.
    shape: @shape(x, y - 26.5 * scale, 30.0 * scale, 35.0 * scale, 6),
    dots: places.count(offset => @color(x + offset * scale, y + 10.5 * scale) == "#14293d"),
    is_gold: crown == "#ffcf4a",
  }
}

const drawn_digits = """
  ####. ..##. ##### .####
  ...## .###. ##... ##...
  ...## .###. ####. ####.
  .###. #.##. #..## ##.##
  ...## ##### ....# #...#
  ...## ##### ...## ##.##
  ####. ..##. ####. .###.
  """

fn digits() -> Alphabet {
  Map.of([0, 1, 2, 3], at => {
    cells = drawn_digits.lines().flat_map(line => line.bytes[6 * at..6 * at + 5])
    (Char(u8(at) + '3'), cells.map(cell => if cell == '#' { 1.0 } else { 0.0 }))
  })
}

// The number on the snack that's lined up at x. Snacks bob, so this looks for the foot of its disc.
pub fn Canvas.snack_number(self, x: F64) -> Char? {
  foot = try List
    .filled_by(20, step => 88.0 - 0.5 * F64(step))
    .first_where(y => @color(x + 18.6, y) == "#ffffff")

  // Text is moved to the nearest pixel, so its middle may be a little higher or lower.
  closest(digits(), [12.4, 13.2, 14.0].map(rise => @shape(x + 18.6, foot - rise, 9.0, 12.5, 7)))
}
