// What's shown when a meal is finished.
import icons { Icon }
import widgets/dialog { Dialog }
import ./keepsake { Keepsake }
import ./rules/souvenir { souvenir_of }
import ./saved
import ./session
import ./sheets { SheetHeading }
import ./wording

pub view Ending() {
  souvenir = souvenir_of(session.play) else return
  waters = souvenir.name.waters

  <Dialog class="dark roomy" aria-label="Your necklace" on.close={sheets.close()}>
    <SheetHeading title="A necklace of {wording.teeth(souvenir.necklace.size)}"/>
    <Keepsake souvenir={souvenir}>
      if saved.collection.has_another(souvenir) {
        <p class="earlier">"Your earlier necklace stays in your collection."</p>
      }
      if waters != :daily {
        next = saved.collection.next_in(waters)
        <button class="primary" autofocus on.click={session.open(next)}>
          "Play {next.title()}"
        </button>
      }
      if waters.deeper() is some(deeper) {
        <button on.click={session.open(saved.collection.next_in(deeper))}>
          <Icon name={icons.arrow_down}/>"Dive to the {deeper.title}"
        </button>
      }
      <button on.click={session.replay(souvenir.name)}>
        <Icon name={icons.rotate_ccw}/>"Play this again"
      </button>
    </Keepsake>
  </Dialog>
}
