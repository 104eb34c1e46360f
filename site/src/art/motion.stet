// The timing of a bite's animation. The rules have already made the bite, so this only decides how
// far the picture has caught up.
import ../rules/game { Game, Picks }

// When the jaws meet, and when all has settled, in seconds.
pub const impact = 0.16
pub const chomp_length = 1.4

pub data Chomp { before: Game, picks: Picks, age: F64 = 0.0 }

// Eases from 0 to 1 between two ages.
pub fn Chomp.progress(self, from: F64, to: F64) -> F64 {
  part = ((@age - from) / (to - from)).clamp(0.0, 1.0)
  part * part * (3.0 - 2.0 * part)
}

// 0 for a mouth that's wide open, and 1 for one that's shut.
pub fn Chomp.closure(self) -> F64 { @progress(0.0, impact) - @progress(0.3, 0.6) }

// The columns that lost a tooth, in the order that the teeth are strung.
pub fn Chomp.shed_columns(self) -> List<Int> {
  @picks.filter(column => @before.front(column).wear == 1)
}

pub fn blend(from: F64, to: F64, part: F64) -> F64 { from + (to - from) * part }
