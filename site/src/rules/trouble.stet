// Why a player may need a way out of a jaw.
import ./game { Game }
import ./standing { Standing, is_tight }
import ./trail { Mark, Trail }

pub type Trouble = stuck | tight | marked(Mark)

// A jaw that's stuck or tight may be marked too, but that says less. The game's standing is passed
// in because it's slow to work out.
pub fn trouble_at(game: Game, standing: Standing, trail: Trail) -> Trouble? {
  if standing == :stuck { return :stuck }
  if is_tight(game) { return :tight }
  :marked(try trail.mark_at(game))
}
