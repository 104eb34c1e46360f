// The meal's name and goals.
import icons { Icon }
import ./pearls { Pearl, earned_if }
import ./saved
import ./session
import ./sheets

pub view Header() {
  <header class="panel">
    <h1>"A Shark's Spare Letters"</h1>
    <h2>{session.play.meal.name.title()}</h2>
    <Goals/>
    <nav>
      <button class="ghost" on.click={sheets.show(:menu)}>
        <Icon name={icons.waves}/><span>"Meals"</span>
      </button>
      <button class="ghost" on.click={sheets.show(:gallery)}>
        <Icon name={icons.gem}/><span>"Necklaces"</span>
      </button>
      <button class="ghost" on.click={sheets.show(:help)}>
        <Icon name={icons.circle_help}/><span>"How to play"</span>
      </button>
      <button class="ghost" on.click={saved.toggle_sound()}>
        <Icon name={if saved.is_muted { icons.volume_x } else { icons.volume_2 }}/>
        <span>
          if saved.is_muted { "Sound is off" } else { "Sound is on" }
        </span>
      </button>
    </nav>
  </header>
}

view Goals() {
  (start, game) = (session.play.meal.start, session.game)
  is_finished = game.is_finished()
  eaten = start.snacks.size - game.snacks.size
  shed = start.gold_left() - game.gold_left()

  <ul class="pearls" aria-label="Pearls">
    <Pearl goal={:finish} note="{eaten}/{start.snacks.size}" state={earned_if(is_finished, :open)}/>
    <Pearl
      goal={:gold}
      note="{shed}/{start.gold_left()}"
      state={earned_if(game.gold_left() == 0, if is_finished { :missed } else { :open })}
    />
    <Pearl
      goal={:no_hints}
      state={if session.play.is_hinted { :missed } else { earned_if(is_finished, :open) }}
    />
  </ul>
}
