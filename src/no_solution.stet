// Why a level has no solution.
import ./scene { Caterpillar, Scene }
import ./terrain { Terrain }
import ./walls

// If several of these hold, the first is given.
pub type Reason =
  | falls_out                      // Someone falls out at the start.
  | walled_off(List<Caterpillar>)  // Scenery keeps these from every leaf.
  | out_of_states                  // A search found no win, within any limit on its moves.

// Looks for the reasons that take no search.
pub fn evident_reason(level: Scene) -> Reason? {
  claim (result is some(:falls_out)) == (level.model().settled() is none)
  claim result is not some(:out_of_states)
  claim if result is none { not walls.walls_someone_off(level) }
  claim if result is some(:walled_off(named)) {
    every who in named { level.model().is_stranded(who) }
  }

  // A long body falls much sooner on the bitboards than under the plain rules.
  if Terrain.of<64>(level).state_of<128>(level) is none { return :falls_out }

  walled_off = walls.walled_off(level)
  if walled_off.is_empty() { none } else { :walled_off(walled_off) }
}
