// What to do next, and the buttons to do it with.
import icons { Icon }
import ./saved
import ./session
import ./sheets
import ./trail { TrailButton, TrailLists }
import ./wording

pub view Controls() {
  // The line under the headline is the first of these that has something to say.
  live message = session.remark else @preview else @notice else @lesson else @tally

  // Each has a name, so that the words that fit aren't counted again for each letter that's picked.
  live preview = wording.preview(session.play)
  live notice = session.trouble.map(trouble => wording.notice(session.game, trouble))
  live is_newcomer = saved.collection.souvenirs.is_empty()
  live lesson = if @is_newcomer { wording.lesson(session.play.bites.size) } else { none }
  live tally = wording.tally(session.game)

  <section class="panel controls" class.stuck={session.standing == :stuck} aria-label="Controls">
    <div role="status">
      <h2>{wording.headline(session.game, session.standing)}</h2>
      <p class.remark={session.remark is not none}>{@message}</p>
    </div>
    <TrailButton/>
    <div class="moves">
      <MainButton/>
      <button disabled={session.play.picks.is_empty()} on.click={session.erase_letter()}>
        <Icon name={icons.delete}/>"Erase"
      </button>
      <button disabled={session.play.bites.is_empty()} on.click={session.undo()}>
        <Icon name={icons.undo_2}/>"Undo"
      </button>
      <button disabled={session.tried.is_empty()} on.click={session.redo()}>
        <Icon name={icons.redo_2}/>"Redo"
      </button>
      <button disabled={session.standing != :playing} on.click={session.hint()}>
        <Icon name={icons.lightbulb}/>"Hint"
      </button>
    </div>
    <TrailLists/>
  </section>
}

view MainButton() {
  if session.standing == :finished {
    <button class="primary" on.click={sheets.show(:ending)}>"See your necklace"</button>
  } else if session.way_back is some(kept) {
    <button class="primary" on.click={session.go_back()}>
      "Go back {(session.play.bites.size - kept).with_noun("bite", "bites")}"
    </button>
  } else {
    <button class="primary" disabled={session.play.picks.is_empty()} on.click={session.bite()}>
      "Bite {session.play.word()}"
    </button>
  }
}
