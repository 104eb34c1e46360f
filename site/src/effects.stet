// The animations that are under way. The game never waits for them.
import ./art/motion { Chomp, chomp_length }
import ./rules/game { Game, Picks }

const shake_length = 0.4

pub var chomp: Chomp? = none
pub var shake = 0.0

// How long the sea has been swaying for.
pub var seconds = 0.0

pub fn start_chomp(before: Game, picks: Picks) { @chomp = Chomp { before, picks } }

pub fn start_shake() { @shake = 1.0 }

pub fn settle() {
  @chomp = none
  @shake = 0.0
}

pub fn advance(elapsed: F64) {
  if Window.matches_media("(prefers-reduced-motion: reduce)") { return settle() }
  @seconds += elapsed
  @shake = max(0.0, @shake - elapsed / shake_length)
  if @chomp is some(chomp) {
    age = chomp.age + elapsed
    @chomp = if age < chomp_length { Chomp { ..chomp, age } } else { none }
  }
}
