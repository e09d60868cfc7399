// A chain of masons with whatever is in their way, and the player's plan for them.
import json { Json }
import ./arc { Arc }
import ./flight { Flight }
import ./mason { Aim, Mason, load_size }
import ./obstacle { Obstacle }
import ./throw { Throw, catchable, is_on_target, strikes_a_beam }

// The first mason lifts bricks off the pile, and the last one lays them. All but the last throw.
pub data Scaffold { masons: List<Mason>, obstacles: List<Obstacle> = [] } where masons.size >= 2

pub const min_pace = 15
pub const max_pace = 40

// The tenths of a second from one brick leaving the pile to the next.
pub type Pace = Int where min_pace <= it <= max_pace

pub data Plan { aims: List<Aim>, pace: Pace }
pub Plan is Json

pub fn Scaffold.throwers(self) -> Size { @masons.size - 1 }

pub fn Plan.fits(self, scaffold: Scaffold) -> Bool { @aims.size == scaffold.throwers() }

// Whether this is the throw that a mason makes with an aim, after some earlier throws. It's a fresh
// arm's throw less a share for each of those, at the next mason, past all that's on the scaffold.
pub spec fn is_thrown_by(
  throw: Throw,
  scaffold: Scaffold,
  thrower: Int,
  aim: Aim,
  earlier_throws: Int,
) -> Bool {
  opaque
  if not (0 <= thrower < scaffold.masons.size - 1) { return false }
  (mason, catcher) = (scaffold.masons[thrower], scaffold.masons[thrower + 1])
  fresh = mason.throw(aim, 0)
  is_weakened(throw.arc, fresh, mason.tiring * earlier_throws)
    and throw.earlier_arcs.size == earlier_throws
    and (every throws, arc in throw.earlier_arcs { is_weakened(arc, fresh, mason.tiring * throws) })
    and throw.grasp == catcher.grasp()
    and throw.obstacles == scaffold.obstacles
}

spec fn is_weakened(arc: Arc, fresh: Arc, thousandths: Int) -> Bool {
  left = 1000 - thousandths
  arc.from == fresh.from
    and arc.across == fresh.across * left / 1000
    and arc.up == fresh.up * left / 1000
}

pub fn Scaffold.throw(
  self,
  thrower: Int,
  aim: Aim,
  earlier_throws: Int = 0,
  tick: Int = 0,
) -> Throw {
  claim is_thrown_by(result, self, thrower, aim, earlier_throws) and result.tick == tick

  Throw {
    arc: @masons[thrower].throw(aim, earlier_throws),
    earlier_arcs: List.filled_by(earlier_throws, throws => @masons[thrower].throw(aim, throws)),
    tick,
    grasp: @masons[thrower + 1].grasp(),
    obstacles: @obstacles,
  }
}

// Once a mason has delivered a brick, no later miss in that load is blamed on their aim.
pub proof fn a_good_aim_is_never_blamed(
  scaffold: Scaffold,
  thrower: Int,
  aim: Aim,
  delivered: Flight,
  delivered_after: Size,
  later: Flight,
  later_after: Size,
) {
  require is_thrown_by(delivered.throw, scaffold, thrower, aim, delivered_after)
  require is_thrown_by(later.throw, scaffold, thrower, aim, later_after)
  require delivered.outcome == :caught and delivered_after < later_after
  claim later.outcome is not :dropped(:short | :low | :over)

  // The delivered brick's arc is among the later throw's earlier ones, and was on target.
  earlier = Throw { ..later.throw, arc: later.throw.earlier_arcs[delivered_after] }
  prove earlier.arc == delivered.throw.arc
  prove catchable(earlier, delivered.age)
  prove delivered.age >= 1
  prove every age in 1..=delivered.age { not strikes_a_beam(delivered.throw, age) }
  prove every age in 1..=delivered.age { not strikes_a_beam(earlier, age) }
  prove every age in 1..delivered.age { not earlier.is_lost(age) }
  prove is_on_target(earlier)
}

// Once a mason has delivered a brick, a later one is said to be too fast or to have hit a beam only
// if the same aim would be on target again before the twentieth throw is out.
pub proof fn a_worn_out_aim_is_never_blamed(
  scaffold: Scaffold,
  thrower: Int,
  aim: Aim,
  delivered: Flight,
  delivered_after: Size,
  later: Flight,
  later_after: Size,
) {
  require is_thrown_by(delivered.throw, scaffold, thrower, aim, delivered_after)
  require is_thrown_by(later.throw, scaffold, thrower, aim, later_after)
  require delivered.outcome == :caught and delivered_after < later_after < load_size
  claim if later.outcome is :dropped(:too_fast | :struck_beam) {
    any throws in later_after..load_size {
      is_on_target(Throw { ..later.throw, arc: scaffold.masons[thrower].throw(aim, throws) })
    }
  }
}
