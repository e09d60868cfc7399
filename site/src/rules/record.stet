// A layout with a plan that lays all twenty on it.
import json { Json }
import ./layout { Layout }
import ./mason { load_size }
import ./relay { played_out }
import ./scaffold { Plan }
import ./score { Score }

// This is all that's saved or sent of a record. Its time isn't, so that can't be damaged or forged.
pub data Design { layout: Layout, plan: Plan } where plan.aims.size == layout.stands.size
pub Design is Json

pub fn Design.score(self) -> Score { Score.of(played_out(@layout.scaffold(), @plan)) }

pub type Record { pub readonly design: Design, pub readonly ticks: Size }
  claim @design.score() == Score { laid: load_size, ticks: @ticks }

// Playing the load is the only way to get a record.
pub fn Record.of(design: Design?) -> Record? {
  claim (result is not none) == (design is some(given) and given.score().laid == 20)
  claim if result is some(record) { record.design == design }

  played = try design
  score = played.score()
  if score.laid < load_size { return none }
  Record { design: played, ticks: score.ticks }
}

pub fn Record.replaces(self, kept: Record?) -> Bool {
  // A record is never lost to a load on its own layout that's no faster.
  claim if kept is some(best) and best.design.layout == @design.layout {
    result == (@ticks < best.ticks)
  }

  before = kept else return true
  not @design.layout.is_same_as(before.design.layout) or @ticks < before.ticks
}
