// What a bite would do to the jaw. It's found by making that bite on a copy of the game.
import ./game { Game, is_bite }
import ./teeth { Letter }

// The teeth that would drop and the spares that would move up, both in the word's order, and how
// many columns would run out.
pub data Forecast { fallen: List<Letter>, rising: List<Letter>, gaps: Int }

pub fn forecast_of(game: Game, picks: [Int]) -> Forecast? {
  claim (result is not none) == is_bite(game, picks)
  claim if result is some(forecast) {
    dropping = picks.filter(at => game.columns[at][0].wear == 1)
    forecast.fallen == dropping.map(at => game.columns[at][0].letter)
      and forecast.rising == dropping.filter_map(at => game.columns[at].get(1)?.letter)
      and forecast.gaps == dropping.count(at => game.columns[at].size == 1)
  }

  var after = copy game
  after.bite(picks) catch _ { return none }
  shortened = picks.filter(at => after.columns[at].size < game.columns[at].size)

  // The prover is slow to see these by itself.
  prove shortened == picks.filter(at => game.columns[at][0].wear == 1)
  prove every at in shortened { after.columns[at] == game.columns[at][1..] }

  Forecast {
    fallen: after.necklace[game.necklace.size..],
    rising: shortened.filter_map(at => after.columns[at].first()?.letter),
    gaps: shortened.count(at => after.columns[at].is_empty()),
  }
}
