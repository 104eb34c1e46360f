// The canvas, and the buttons that lie over its teeth.
import browser
import ./art/layout { Layout, front_tooth_height, gum_line, layout_for, stage_width }
import ./art/pen { Pen, Point, placed }
import ./art/scene { Scene, draw_stage }
import ./art/sea { draw_sea }
import ./effects
import ./session
import ./wording

// The canvas fills the window. The shark is drawn wherever the style sheet has put the stage.
pub view Picture() {
  <canvas
    id="picture"
    role="img"
    aria-label={wording.picture(session.game)}
    on.mount={await animate(element)}
  ></canvas>
}

fn animate(canvas: HTMLCanvasElement) {
  pen = canvas.get_context("2d") else return
  var last_frame = await Window.next_frame()
  loop {
    paint(canvas, pen)
    now = await Window.next_frame()
    effects.advance((now - last_frame) / 1000.0)
    last_frame = now
  }
}

fn paint(canvas: HTMLCanvasElement, pen: Pen) {
  stage = document.element("#stage").get_bounding_client_rect()
  frame = canvas.get_bounding_client_rect()
  fit_to_screen(canvas, pen, frame.width, frame.height)
  size = Point { x: frame.width, y: frame.height }
  draw_sea(pen, session.play.meal.name.waters, size, effects.seconds)
  top = Point { x: stage.x - frame.x + stage.width / 2.0, y: stage.y - frame.y }
  placed(pen, top, scale: stage.width / stage_width, () => draw_stage(pen, current_scene()))
}

fn current_scene() -> Scene {
  Scene {
    layout: layout_for(session.play.meal),
    game: session.game,
    picks: session.play.picks,
    standing: session.standing,
    chomp: effects.chomp,
    shake: effects.shake,
    seconds: effects.seconds,
  }
}

fn fit_to_screen(canvas: HTMLCanvasElement, pen: Pen, width: F64, height: F64) {
  // More pixels than this would slow a phone down, and look no sharper.
  density = min(window.device_pixel_ratio, 2.0)
  (across, down) = ((width * density).to_int_clamped(), (height * density).to_int_clamped())
  if canvas.width != across { canvas.width = across }
  if canvas.height != down { canvas.height = down }
  pen.set_transform(density, 0, 0, density, 0, 0)
}

pub view Stage() {
  live layout = layout_for(session.play.meal)

  <div class="stage-room">
    <div
      id="stage"
      role="group"
      aria-label="Teeth, each with the bites that it has left"
      tabindex="-1"
      style.aspect-ratio={stage_width / @layout.height()}
      style.width="min(100cqw, {100.0 * stage_width / @layout.height()}cqh)"
      on.keydown={bite_on_enter(event)}
    >
      for column in 0..session.game.columns.size {
        <ColumnButton layout={@layout} column={column}/>
      }
      <div
        class="spares"
        role="presentation"
        style.top="{100.0 * (gum_line + 24.0) / @layout.height()}%"
        style.bottom="{100.0 * (1.0 - @layout.chin() / @layout.height())}%"
        on.click={session.touch_spare()}
      ></div>
    </div>
  </div>
}

// Enter bites even when a tooth has the focus, as it does after a click. Space picks that tooth.
fn bite_on_enter(event: KeyEvent) {
  if event.key != "Enter" { return }
  event.prevent_default()
  event.stop_propagation()
  if not event.repeat { session.bite() }
}

view ColumnButton(layout: Layout, column: Int) {
  teeth = session.game.columns.get(column) else return
  left = layout.column_x(column) - layout.column_width() / 2.0 + stage_width / 2.0
  top = gum_line - front_tooth_height - 6.0

  <button
    class="plain tooth"
    aria-label={wording.column(teeth)}
    aria-pressed={session.play.picks.has(column)}
    style.left="{100.0 * left / stage_width}%"
    style.width="{100.0 * layout.column_width() / stage_width}%"
    style.top="{100.0 * top / layout.height()}%"
    style.height="{100.0 * (front_tooth_height + 30.0) / layout.height()}%"
    on.click={session.toggle(column)}
  ></button>
}
