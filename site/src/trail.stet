// The words so far, and the bites that have been tried from this jaw.
import icons { Icon }
import widgets/dialog { Sheet }
import ./rules/game { Picks }
import ./session
import ./sheets { SheetHeading }
import ./wording

// A window with no room for the lists beside the shark shows this button in their place.
pub view TrailButton() {
  <button class="open-trail" aria-haspopup="dialog" on.click={sheets.show(:trail)}>
    <Icon name={icons.footprints}/>"Trail"
  </button>
}

pub view TrailSheet() {
  <Sheet side={:bottom} class="dark trail-sheet" aria-label="Your trail" on.close={sheets.close()}>
    <SheetHeading title="Your trail"/>
    <TrailLists/>
  </Sheet>
}

pub view TrailLists() {
  live words = session.play.words_eaten()

  <div class="trail">
    <h3>"Words so far"</h3>
    if @words.is_empty() {
      <small>"None yet."</small>
    } else {
      <ol class="eaten" aria-label="Words so far">
        for at, word in @words key at {
          <li>
            <button
              class="plain"
              title="Return to just before {word}"
              on.click={session.rewind_to(at)}
            >
              {word}
            </button>
          </li>
        }
      </ol>
    }
    <h3>"Tried here"</h3>
    if session.tried.is_empty() {
      <small>"Nothing yet."</small>
    } else {
      <ol class="tried" aria-label="Tried here">
        for at, picks in session.tried key at { <TriedBite picks={picks}/> }
      </ol>
    }
  </div>
}

view TriedBite(picks: Picks) {
  live mark = session.trail.mark_after(session.game, picks)

  word = session.game.spelling(picks)
  has_twin = session.tried.count(other => session.game.spelling(other) == word) > 1

  <li>
    <button
      class="plain"
      class.dead-end={@mark == :dead_end}
      class.rare={@mark == :needs_a_rarer_word}
      on.click={spell(picks)}
    >
      {word.utf8_lossy()}
      if has_twin { " " <small>{wording.places(picks)}</small> }
      if @mark is some(mark) { " " <small>{wording.label(mark)}</small> }
    </button>
  </li>
}

fn spell(picks: [Int]) {
  session.spell_again(picks)
  sheets.close()

  // Enter should now bite, and not spell the word again.
  Window.focus("stage")
}
