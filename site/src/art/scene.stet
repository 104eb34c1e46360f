// Paints one frame from a description of what's happening.
import ../rules/game { Game, Picks }
import ../rules/waters { Waters }
import ./layout { Layout, row_scale, word_line }
import ./pen { Pen, Point, ink, ivory, outlined, placed, rounded_box, stroke, write }
import ./shark
import ./tooth { draw_tooth }

pub data Scene { waters: Waters, layout: Layout, game: Game, picks: Picks, seconds: F64 }

pub fn draw_stage(pen: Pen, scene: Scene) {
  shark.draw_body(pen, scene.layout, scene.seconds)
  draw_word(pen, scene)
  draw_teeth(pen, scene)
}

fn draw_teeth(pen: Pen, scene: Scene) {
  for column, teeth in scene.game.columns {
    for row, tooth in reverse teeth {
      is_picked = row == 0 and scene.picks.has(column)
      placed(pen, scene.layout.socket(column, row), scale: row_scale(row), () => {
        draw_tooth(pen, tooth, is_picked: is_picked)
      })
    }
  }
}

// A box for each letter that the snack needs.
fn draw_word(pen: Pen, scene: Scene) {
  snack = scene.game.snacks.first() else return
  letters = scene.game.spelling(scene.picks)
  box = rounded_box(-25.0, -27.0, 50.0, 54.0, 12.0)
  for at in 0..snack.length {
    x = (F64(at) - F64(snack.length - 1) / 2.0) * 58.0
    placed(pen, Point { x, y: word_line }, () => {
      letter = letters.get(at) else return stroke(pen, box, "#ffffff66", 2.5)
      outlined(pen, box, ivory)
      write(pen, "{Char(letter)}", 0.0, 0.0, 36.0, ink)
    })
  }
}
