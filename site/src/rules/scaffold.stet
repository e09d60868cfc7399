// A chain of masons with whatever is in their way, and the player's plan for them.
import json { Json }
import ./arc { Arc }
import ./flight { Flight }
import ./mason { Aim, Mason, load_size }
import ./obstacle { Obstacle }
import ./throw {
  Throw, catchable, has_worn_out, is_on_target, strikes_a_beam, was_on_target_earlier, within_reach,
}

// The first mason lifts bricks off the pile, and the last one lays them. All but the last throw.
pub data Scaffold { masons: List<Mason>, obstacles: List<Obstacle> = [] } where masons.size >= 2

pub const min_pace = 15
pub const max_pace = 40

// The tenths of a second from one brick leaving the pile to the next.
pub type Pace = Int where min_pace <= it <= max_pace

pub data Plan { aims: List<Aim>, pace: Pace }
pub Plan is Json

pub fn Scaffold.throwers(self) -> Size { @masons.size - 1 }

pub fn Plan.fits(self, scaffold: Scaffold) -> Bool { @aims.size == scaffold.throwers() }

// Whether this is the throw that a mason makes with an aim, after some earlier throws. It's a fresh
// arm's throw less a share for each of those, at the next mason, past all that's on the scaffold.
pub spec fn is_thrown_by(
  throw: Throw,
  scaffold: Scaffold,
  thrower: Int,
  aim: Aim,
  earlier_throws: Int,
) -> Bool {
  opaque
  if not (0 <= thrower < scaffold.masons.size - 1) { return false }
  (mason, catcher) = (scaffold.masons[thrower], scaffold.masons[thrower + 1])
  fresh = mason.throw(aim, 0)
  is_weakened(throw.arc, fresh, mason.tiring * earlier_throws)
    and throw.earlier_arcs.size == earlier_throws
    and (every throws, arc in throw.earlier_arcs { is_weakened(arc, fresh, mason.tiring * throws) })
    and earlier_throws + 1 + throw.later_arcs.size == load_size
    and (every i, arc in throw.later_arcs {
      is_weakened(arc, fresh, mason.tiring * (earlier_throws + 1 + i))
    })
    and throw.grasp == catcher.grasp()
    and throw.obstacles == scaffold.obstacles
}

spec fn is_weakened(arc: Arc, fresh: Arc, thousandths: Int) -> Bool {
  left = 1000 - thousandths
  arc.from == fresh.from
    and arc.across == fresh.across * left / 1000
    and arc.up == fresh.up * left / 1000
}

pub fn Scaffold.throw(
  self,
  thrower: Int,
  aim: Aim,
  earlier_throws: Int = 0,
  tick: Int = 0,
) -> Throw {
  claim is_thrown_by(result, self, thrower, aim, earlier_throws) and result.tick == tick

  arcs = List.filled_by(load_size, throws => @masons[thrower].throw(aim, throws))
  Throw {
    arc: arcs[earlier_throws],
    earlier_arcs: arcs[..earlier_throws],
    later_arcs: arcs[earlier_throws + 1..],
    tick,
    grasp: @masons[thrower + 1].grasp(),
    obstacles: @obstacles,
  }
}

// The arc of a brick that was caught is on target at any other moment of the load.
proof fn caught_is_on_target(delivered: Flight, other: Throw, arc: Arc) {
  require delivered.outcome == :caught and arc == delivered.throw.arc
  require other.grasp == delivered.throw.grasp and other.obstacles == delivered.throw.obstacles
  claim is_on_target(Throw { ..other, arc })

  again = Throw { ..other, arc }
  prove catchable(again, delivered.age)
  prove every age in 1..=delivered.age { not strikes_a_beam(delivered.throw, age) }
  prove every age in 1..=delivered.age { not strikes_a_beam(again, age) }
  prove every age in 1..delivered.age { not again.is_lost(age) }
}

// Once a mason has delivered a brick, no later miss in that load is blamed on their aim.
pub proof fn a_good_aim_is_never_blamed(
  scaffold: Scaffold,
  thrower: Int,
  aim: Aim,
  delivered: Flight,
  delivered_after: Size,
  later: Flight,
  later_after: Size,
) {
  require is_thrown_by(delivered.throw, scaffold, thrower, aim, delivered_after)
  require is_thrown_by(later.throw, scaffold, thrower, aim, later_after)
  require delivered.outcome == :caught and delivered_after < later_after
  claim later.outcome is not :dropped(:short | :low | :over)

  caught_is_on_target(delivered, later.throw, later.throw.earlier_arcs[delivered_after])
}

// Once a mason has delivered a brick, and no throw from a later one through a twentieth would be on
// target, that later one isn't said to be too fast or to have hit a beam.
pub proof fn a_worn_out_aim_is_never_blamed(
  scaffold: Scaffold,
  thrower: Int,
  aim: Aim,
  delivered: Flight,
  delivered_after: Size,
  later: Flight,
  later_after: Size,
) {
  require is_thrown_by(delivered.throw, scaffold, thrower, aim, delivered_after)
  require is_thrown_by(later.throw, scaffold, thrower, aim, later_after)
  require delivered.outcome == :caught and delivered_after < later_after < load_size

  spec mason = scaffold.masons[thrower]
  spec fresh = mason.throw(aim, 0)

  require every throws in later_after..load_size {
    not is_on_target_weakened(later.throw, fresh, mason.tiring * throws)
  }

  claim later.outcome is not :dropped(:too_fast | :struck_beam)

  caught_is_on_target(delivered, later.throw, later.throw.earlier_arcs[delivered_after])
  prove was_on_target_earlier(later.throw)
  prove is_weakened(later.throw.arc, fresh, mason.tiring * later_after)
  prove not is_on_target_weakened(later.throw, fresh, mason.tiring * later_after)
  prove not is_on_target(Throw { ..later.throw, arc: later.throw.arc })
  prove not is_on_target(later.throw)
  prove every i, arc in later.throw.later_arcs {
    not is_on_target(Throw { ..later.throw, arc })
  } by {
    throws = later_after + 1 + i
    prove is_weakened(arc, fresh, mason.tiring * throws)
    prove not is_on_target_weakened(later.throw, fresh, mason.tiring * throws)
  }

  prove has_worn_out(later.throw)
}

// Whether a throw would be on target, were it a fresh arm's less some thousandths of its speed.
spec fn is_on_target_weakened(throw: Throw, fresh: Arc, thousandths: Int) -> Bool {
  opaque
  any arc: Arc {
    is_weakened(arc, fresh, thousandths) and is_on_target(Throw { ..throw, arc })
  }
}

// Tiring isn't blamed for a brick that hit something or came within reach, if the same mason goes
// on to deliver a weaker one.
pub proof fn an_aim_that_delivers_again_was_not_worn_out(
  scaffold: Scaffold,
  thrower: Int,
  aim: Aim,
  earlier: Flight,
  earlier_after: Size,
  delivered: Flight,
  delivered_after: Size,
) {
  require is_thrown_by(earlier.throw, scaffold, thrower, aim, earlier_after)
  require is_thrown_by(delivered.throw, scaffold, thrower, aim, delivered_after)
  require delivered.outcome == :caught and earlier_after < delivered_after
  claim if earlier.outcome == :dropped(:tired) {
    not earlier.throw.is_blocked(earlier.age)
      and every age in 1..=earlier.age { not within_reach(earlier.throw, age) }
  }

  arc = earlier.throw.later_arcs[delivered_after - earlier_after - 1]
  caught_is_on_target(delivered, earlier.throw, arc)
}
