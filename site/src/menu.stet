// The choice of waters, and the necklaces that have been collected.
import locale
import widgets/dialog { Dialog }
import ./keepsake { Card, Keepsake }
import ./rules/souvenir { Souvenir }
import ./rules/waters { MealName, Waters, daily_catch }
import ./saved
import ./session
import ./sheets { SheetHeading }
import ./unfinished { UnfinishedList }
import ./wording

pub view Menu() {
  var today = locale.local_date(Clock.now())

  <Dialog class="dark" aria-label="Meals" on.close={sheets.close()}>
    <SheetHeading title="Where to eat?"/>
    <div class="waters">
      for waters in Waters.all {
        if waters != :daily { <MealButton name={saved.collection.next_in(waters)}/> }
      }
      if @today is some(day) { <MealButton name={daily_catch(day)}/> }
    </div>
    <UnfinishedList/>
  </Dialog>
}

view MealButton(name: MealName) {
  <button class="plain {name.waters.name}" aria-label={name.title()} on.click={session.open(name)}>
    <strong>
      {name.title()} if saved.collection.has(name) { " ✓" }
    </strong>
    <small>"{name.waters.courses().size} snacks. {wording.waters(name.waters)}"</small>
  </button>
}

pub view Gallery() {
  var chosen: Souvenir? = none
  live souvenirs = saved.collection.souvenirs.reversed()

  <Dialog class="dark roomy" aria-label="Necklaces" on.close={sheets.close()}>
    if @chosen is some(souvenir) {
      <SheetHeading title={souvenir.name.title()}/>
      <Keepsake souvenir={souvenir}>
        <button class="primary" autofocus on.click={@chosen = none}>"All necklaces"</button>
        <ReplayButton name={souvenir.name}/>
      </Keepsake>
    } else {
      <SheetHeading title="Your necklaces"/>
      <p>{wording.collection(saved.collection)}</p>
      <div class="gallery">
        for souvenir in @souvenirs key wording.souvenir(souvenir) {
          <button class="plain" on.click={@chosen = souvenir}>
            <Card souvenir={souvenir} pixels={320}/>
          </button>
        }
      </div>
    }
  </Dialog>
}

view ReplayButton(name: MealName) {
  live play = saved.attempts.play_again(name)

  <button on.click={session.replay(name)}>
    if @play.trail.is_empty() and not @play.is_hinted {
      "Play this again"
    } else {
      "Go on with this meal"
    }
  </button>
}
