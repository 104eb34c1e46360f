// A word game in which a shark's teeth are the letters.
import widgets/dialog
import ./controls { Controls }
import ./ending { Ending }
import ./header { Header }
import ./help { Help }
import ./menu { Gallery, Menu }
import ./rules/advice { advise }
import ./rules/play { Play }
import ./saved
import ./session
import ./sheets
import ./stage { Picture, Stage }
import ./trail { TrailSheet }

// No handler can give a hint without first giving up the no-hints pearl.
claim before advise(_) { Play.charge_for_hint called }

// No meal is cleared without asking.
claim before saved.clear_meal(_) { dialog.confirm returned true }

view Page() {
  <main class="game dark" on.keydown={press_key(event)}>
    <Picture/>
    <Header/>
    <Stage/>
    <Controls/>
    match sheets.current {
      some(:ending) => <Ending/>
      some(:menu) => <Menu/>
      some(:gallery) => <Gallery/>
      some(:help) => <Help/>
      some(:trail) => <TrailSheet/>
      none => {}
    }
    <dialog.ConfirmDialog/>
  </main>
}

fn press_key(event: KeyEvent) {
  if event.ctrl or event.meta or event.alt { return }
  match event.key.upper_ascii().bytes {
    [letter] if letter is 'A'..='Z' => session.type_letter(letter)
    [digit] if digit is '1'..='9' => session.toggle(Int(digit - '1'))
    else => match event.key {
      "Backspace" => session.erase_letter()
      "Escape" => session.clear_word()
      "Enter" if event.target_is_self => session.bite()
      else => return
    }
  }

  // Otherwise the Enter that follows a word would press the last button that was clicked.
  event.prevent_default()
  Window.focus("stage")
}
