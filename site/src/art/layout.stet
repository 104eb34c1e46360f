// Where things are on the stage. The shark's middle is at x = 0, and y runs down from the top.
import ../rules/meal { Meal }
import ./pen { Point }

pub const stage_width = 720.0
pub const gum_line = 548.0
pub const front_tooth_height = 98.0
pub const word_line = 408.0

const jaw_width = 630.0
const first_spare_line = 628.0
const row_height = 66.0

pub data Layout { columns: Int, rows: Int }

pub fn layout_for(meal: Meal) -> Layout {
  deepest = meal.start.columns.map(column => column.size).max() else 0
  Layout { columns: meal.start.columns.size, rows: max(deepest, 2) }
}

pub fn Layout.column_width(self) -> F64 { jaw_width / F64(@columns) }

pub fn Layout.column_x(self, column: Int) -> F64 {
  (F64(column) + 0.5) * @column_width() - jaw_width / 2.0
}

// Where a tooth's crown meets its root. Row 0 is the front row.
pub fn Layout.socket(self, column: Int, row: Int) -> Point {
  y = if row == 0 { gum_line } else { first_spare_line + F64(row - 1) * row_height }
  Point { x: @column_x(column), y }
}

pub fn row_scale(row: Int) -> F64 {
  if row == 0 { 1.0 } else { 0.56 }
}

pub fn Layout.chin(self) -> F64 { @socket(0, @rows - 1).y + 34.0 }

pub fn Layout.height(self) -> F64 { @chin() + 100.0 }
