// Which dialog is open. There's never more than one.
import icons { Icon }

pub type Sheet = ending | menu | gallery | help | trail

pub var current: Sheet? = none

pub fn show(sheet: Sheet) {
  show_soon.stop()
  @current = sheet
}

// Leaves time for the last teeth to reach the necklace.
pub action show_soon(sheet: Sheet) {
  restart if running

  await sleep(1800ms)
  @current = sheet
}

pub fn close() {
  show_soon.stop()
  @current = none
}

pub view SheetHeading(title: Str) {
  <header class="sheet-heading">
    <h2>{title}</h2>
    <button class="ghost icon" aria-label="Close" on.click={close()}><Icon name={icons.x}/></button>
  </header>
}
