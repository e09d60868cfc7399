// Proofs about when a drop is labeled "Thrower tired", and when it's blamed on the aim. cause.stet
// says what each label means for one flight, and these compare a mason's throws over a load.
import ./arc { Arc }
import ./flight { Flight }
import ./mason { Aim, load_size }
import ./scaffold { Scaffold, is_thrown_by, is_weakened }
import ./throw {
  Throw, catchable, has_worn_out, is_on_target, strikes_a_beam, was_on_target_earlier, within_reach,
}

// An arm that hasn't tired is never told that it has.
pub proof fn a_fresh_arm_is_never_blamed(flight: Flight) {
  require flight.throw.earlier_arcs.is_empty()
  claim flight.outcome != :dropped(:tired)
}

// The arc of a brick that was caught is on target at any other moment of the load.
proof fn caught_is_on_target(delivered: Flight, other: Throw, arc: Arc) {
  require delivered.outcome == :caught and arc == delivered.throw.arc
  require other.grasp == delivered.throw.grasp and other.obstacles == delivered.throw.obstacles
  claim is_on_target(Throw { ..other, arc })

  again = Throw { ..other, arc }
  prove catchable(again, delivered.age)
  prove every age in 1..=delivered.age { not strikes_a_beam(delivered.throw, age) }
  prove every age in 1..=delivered.age { not strikes_a_beam(again, age) }
  prove every age in 1..delivered.age { not again.is_lost(age) }
}

// Once a mason has delivered a brick, no later miss in that load is blamed on their aim.
pub proof fn a_good_aim_is_never_blamed(
  scaffold: Scaffold,
  thrower: Int,
  aim: Aim,
  delivered: Flight,
  delivered_after: Size,
  later: Flight,
  later_after: Size,
) {
  require is_thrown_by(delivered.throw, scaffold, thrower, aim, delivered_after)
  require is_thrown_by(later.throw, scaffold, thrower, aim, later_after)
  require delivered.outcome == :caught and delivered_after < later_after
  claim later.outcome is not :dropped(:short | :low | :over)

  caught_is_on_target(delivered, later.throw, later.throw.earlier_arcs[delivered_after])
}

// Once a mason has delivered a brick, and no throw from a later one through a twentieth would be on
// target, that later one isn't said to be too fast or to have hit a beam.
pub proof fn a_worn_out_aim_is_never_blamed(
  scaffold: Scaffold,
  thrower: Int,
  aim: Aim,
  delivered: Flight,
  delivered_after: Size,
  later: Flight,
  later_after: Size,
) {
  require is_thrown_by(delivered.throw, scaffold, thrower, aim, delivered_after)
  require is_thrown_by(later.throw, scaffold, thrower, aim, later_after)
  require delivered.outcome == :caught and delivered_after < later_after < load_size

  spec mason = scaffold.masons[thrower]
  spec fresh = mason.throw(aim, 0)

  require every throws in later_after..load_size {
    not is_on_target_weakened(later.throw, fresh, mason.tiring * throws)
  }

  claim later.outcome is not :dropped(:too_fast | :struck_beam)

  caught_is_on_target(delivered, later.throw, later.throw.earlier_arcs[delivered_after])
  prove was_on_target_earlier(later.throw)
  prove is_weakened(later.throw.arc, fresh, mason.tiring * later_after)
  prove not is_on_target_weakened(later.throw, fresh, mason.tiring * later_after)
  prove not is_on_target(Throw { ..later.throw, arc: later.throw.arc })
  prove not is_on_target(later.throw)
  prove every i, arc in later.throw.later_arcs {
    not is_on_target(Throw { ..later.throw, arc })
  } by {
    throws = later_after + 1 + i
    prove is_weakened(arc, fresh, mason.tiring * throws)
    prove not is_on_target_weakened(later.throw, fresh, mason.tiring * throws)
  }

  prove has_worn_out(later.throw)
}

// Whether a throw would be on target, were it a fresh arm's less some thousandths of its speed.
spec fn is_on_target_weakened(throw: Throw, fresh: Arc, thousandths: Int) -> Bool {
  opaque
  any arc: Arc {
    is_weakened(arc, fresh, thousandths) and is_on_target(Throw { ..throw, arc })
  }
}

// Tiring isn't blamed for a brick that hit something or came within reach, if the same mason goes
// on to deliver a weaker one.
pub proof fn an_aim_that_delivers_again_was_not_worn_out(
  scaffold: Scaffold,
  thrower: Int,
  aim: Aim,
  earlier: Flight,
  earlier_after: Size,
  delivered: Flight,
  delivered_after: Size,
) {
  require is_thrown_by(earlier.throw, scaffold, thrower, aim, earlier_after)
  require is_thrown_by(delivered.throw, scaffold, thrower, aim, delivered_after)
  require delivered.outcome == :caught and earlier_after < delivered_after
  claim if earlier.outcome == :dropped(:tired) {
    not earlier.throw.is_blocked(earlier.age)
      and every age in 1..=earlier.age { not within_reach(earlier.throw, age) }
  }

  arc = earlier.throw.later_arcs[delivered_after - earlier_after - 1]
  caught_is_on_target(delivered, earlier.throw, arc)
}
