// A chain of masons with whatever is in their way, and the player's plan for them.
import json { Json }
import ./arc { Arc }
import ./mason { Aim, Mason, load_size }
import ./obstacle { Obstacle }
import ./throw { Throw }

// The first mason lifts bricks off the pile, and the last one lays them. All but the last throw.
pub data Scaffold { masons: List<Mason>, obstacles: List<Obstacle> = [] } where masons.size >= 2

pub const min_pace = 15
pub const max_pace = 40

// The tenths of a second from one brick leaving the pile to the next.
pub type Pace = Int where min_pace <= it <= max_pace

pub data Plan { aims: List<Aim>, pace: Pace }
pub Plan is Json

pub fn Scaffold.throwers(self) -> Size { @masons.size - 1 }

pub fn Plan.fits(self, scaffold: Scaffold) -> Bool { @aims.size == scaffold.throwers() }

// Whether this is the throw that a mason makes with an aim, after some earlier throws. It's a fresh
// arm's throw less a share for each of those, at the next mason, past all that's on the scaffold.
pub spec fn is_thrown_by(
  throw: Throw,
  scaffold: Scaffold,
  thrower: Int,
  aim: Aim,
  earlier_throws: Int,
) -> Bool {
  opaque
  if not (0 <= thrower < scaffold.masons.size - 1) { return false }
  (mason, catcher) = (scaffold.masons[thrower], scaffold.masons[thrower + 1])
  fresh = mason.throw(aim, 0)
  is_weakened(throw.arc, fresh, mason.tiring * earlier_throws)
    and throw.earlier_arcs.size == earlier_throws
    and (every throws, arc in throw.earlier_arcs { is_weakened(arc, fresh, mason.tiring * throws) })
    and earlier_throws + 1 + throw.later_arcs.size == load_size
    and (every i, arc in throw.later_arcs {
      is_weakened(arc, fresh, mason.tiring * (earlier_throws + 1 + i))
    })
    and throw.grasp == catcher.grasp()
    and throw.obstacles == scaffold.obstacles
}

pub spec fn is_weakened(arc: Arc, fresh: Arc, thousandths: Int) -> Bool {
  left = 1000 - thousandths
  arc.from == fresh.from
    and arc.across == fresh.across * left / 1000
    and arc.up == fresh.up * left / 1000
}

pub fn Scaffold.throw(
  self,
  thrower: Int,
  aim: Aim,
  earlier_throws: Int = 0,
  tick: Int = 0,
) -> Throw {
  claim is_thrown_by(result, self, thrower, aim, earlier_throws) and result.tick == tick

  arcs = List.filled_by(load_size, throws => @masons[thrower].throw(aim, throws))
  Throw {
    arc: arcs[earlier_throws],
    earlier_arcs: arcs[..earlier_throws],
    later_arcs: arcs[earlier_throws + 1..],
    tick,
    grasp: @masons[thrower + 1].grasp(),
    obstacles: @obstacles,
  }
}
