// The rules, for a player.
import widgets/dialog { Dialog }
import ./sheets { SheetHeading }

pub view Help() {
  <Dialog class="dark help" aria-label="How to play" on.close={sheets.close()}>
    <SheetHeading title="How to play"/>
    <ol>
      <li>
        <b>"Spell a word from the front teeth."</b>
        " Each snack takes an exact number of letters, and each letter takes its own tooth."
      </li>
      <li>
        <b>"Every tooth you use loses one dot."</b>
        " After its last, it drops onto your necklace, and the spare below it moves up."
      </li>
      <li>
        <b>"Look ahead."</b>
        " Wear out awkward letters to reach better ones, and don't run out of vowels. If no word"
        " fits, the jaw is stuck, and you can go back for free."
      </li>
      <li>
        <b>"Follow your trail."</b>
        " Tried here lists the bites that you've made from this jaw. Press one to spell it, or Redo"
        " to make the latest. Press one of the words so far to return to just before it. On a phone,"
        " both lists are under Trail."
      </li>
      <li>
        <b>"Mind the marks."</b>
        " Go back returns to where everyday words can finish, and marks the jaws on the way. A stuck"
        " jaw is marked too, and so is one that a hint gives up on. No words can finish from a"
        " “dead end”, and “needs a rarer word” means that everyday ones can't. An unmarked jaw may"
        " still be hopeless. The trail and its marks cost no pearl."
      </li>
      <li>
        <b>"Earn three pearls:"</b>
        " eat every snack, shed every gold tooth, and take no hints. Every meal allows all three."
      </li>
    </ol>
    <p>
      "You can type, too. " <kbd>"Enter"</kbd> " bites, " <kbd>"Backspace"</kbd> " erases and "
      <kbd>"Esc"</kbd>
      " clears. If two teeth have the same letter, typing takes the left one, or the"
      " hint's while you spell a hinted word. " <kbd>"1"</kbd> " to " <kbd>"7"</kbd>
      " pick a tooth by its place."
    </p>
    <p>
      "Meals lists the last ten that you left half eaten, under Unfinished. Press one to go on with"
      " it, or Clear to forget its bites, trail and marks. Clearing doesn't take back a hint."
    </p>
    <p>"To share a meal, choose it from Meals and send the page's address."</p>
  </Dialog>
}
