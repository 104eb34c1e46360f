// Paints one frame from a description of what's happening.
import math { tau }
import ../rules/game { Game, Picks }
import ../rules/standing { Standing }
import ./layout { Layout, row_scale, word_line }
import ./motion { Chomp, blend, impact }
import ./necklace { draw_necklace }
import ./parade { draw_parade }
import ./pen { Pen, Point, disc, gold, ink, ivory, outlined, placed, rounded_box, stroke, write }
import ./sea { scatter }
import ./shark { Pose, draw_shark }
import ./tooth { draw_tooth }

// `shake` fades from 1 to 0 after a move is refused.
pub data Scene {
  layout: Layout,
  game: Game,
  picks: Picks,
  standing: Standing,
  chomp: Chomp?,
  shake: F64,
  seconds: F64,
}

pub fn draw_stage(pen: Pen, scene: Scene) {
  closure = scene.chomp?.closure() else 0.0

  // Until the jaws meet, the teeth and the snack are as they were.
  if scene.chomp is some(chomp) and chomp.age < impact {
    earlier = Scene {
      ..scene,
      game: chomp.before,
      picks: chomp.picks,
      standing: :playing,
      chomp: none,
    }

    return draw_moment(pen, earlier, closure)
  }

  // A shark that has finished keeps its grin.
  draw_moment(pen, scene, if scene.standing == :finished { max(closure, 0.7) } else { closure })
}

fn draw_moment(pen: Pen, scene: Scene, closure: F64) {
  draw_shark(pen, scene.layout, Pose { standing: scene.standing, closure, seconds: scene.seconds })
  if closure < 0.3 { draw_word(pen, scene) }
  draw_parade(pen, scene.game.snacks, scene.chomp, closure, scene.seconds)
  for column in 0..scene.game.columns.size { draw_column(pen, scene, column) }
  draw_necklace(pen, scene.layout, scene.game.necklace.map(letter => u8(letter)), scene.chomp)
  if scene.chomp is some(chomp) { draw_crumbs(pen, chomp) }
}

fn draw_column(pen: Pen, scene: Scene, column: Int) {
  teeth = scene.game.columns[column]
  is_picked = scene.picks.has(column)
  is_dropping = is_picked and teeth[0].wear == 1
  risen = match scene.chomp {
    some(chomp) if chomp.shed_columns().has(column) => chomp.progress(0.4, 0.85)
    else => 1.0
  }

  for row, tooth in reverse teeth {
    at = scene.layout.socket(column, row + 1).toward(scene.layout.socket(column, row), risen)
    wobble = if row == 0 and is_dropping { 0.06 * (scene.seconds * 11.0).sin() } else { 0.0 }
    placed(pen, at, scale: blend(row_scale(row + 1), row_scale(row), risen), angle: wobble, () => {
      draw_tooth(pen, tooth, is_picked: row == 0 and is_picked, is_next: row == 1 and is_dropping)
    })
  }
}

// A box for each letter that the snack needs.
fn draw_word(pen: Pen, scene: Scene) {
  snack = scene.game.snacks.first() else return
  if scene.standing == :stuck { return write(pen, "STUCK JAW!", 0.0, word_line, 54.0, gold) }

  letters = scene.game.spelling(scene.picks)
  box = rounded_box(-25.0, -27.0, 50.0, 54.0, 12.0)
  jolt = 12.0 * scene.shake * (scene.shake * 3.0 * tau).sin()
  for at in 0..snack.length {
    x = (F64(at) - F64(snack.length - 1) / 2.0) * 58.0 + jolt
    placed(pen, Point { x, y: word_line }, () => {
      letter = letters.get(at) else return stroke(pen, box, "#ffffff66", 2.5)
      outlined(pen, box, ivory)
      write(pen, "{Char(letter)}", 0.0, 0.0, 36.0, ink)
    })
  }
}

fn draw_crumbs(pen: Pen, chomp: Chomp) {
  spread = chomp.progress(impact - 0.5, 1.0)
  for crumb in 0..22 {
    angle = tau * (0.5 + 0.5 * scatter(crumb, 1))
    distance = spread * (160.0 + 260.0 * scatter(crumb, 2))
    radius = (1.0 - spread) * (7.0 + 12.0 * scatter(crumb, 3))
    color = if crumb % 3 == 0 { gold } else { "#c9f6ffd0" }
    disc(pen, 1.3 * distance * angle.cos(), 480.0 + 0.8 * distance * angle.sin(), radius, color)
  }
}
