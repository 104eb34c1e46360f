// What to do next, and the buttons to do it with.
import icons { Icon }
import ./session
import ./wording

pub view Controls() {
  live detail = wording.detail(session.game, session.standing)

  <section class="panel controls" class.stuck={session.standing == :stuck} aria-label="Controls">
    <div role="status">
      <h2>{wording.headline(session.game, session.standing)}</h2>
      <p class.remark={session.remark is not none}>{session.remark else @detail}</p>
    </div>
    <div class="moves">
      <button class="primary" disabled={session.play.picks.is_empty()} on.click={session.bite()}>
        "Bite {session.play.word()}"
      </button>
      <button disabled={session.play.picks.is_empty()} on.click={session.erase_letter()}>
        <Icon name={icons.delete}/>"Erase"
      </button>
      <button disabled={session.play.bites.is_empty()} on.click={session.undo()}>
        <Icon name={icons.undo_2}/>"Undo"
      </button>
    </div>
  </section>
}
