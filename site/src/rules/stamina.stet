// Whether a thrower could see a whole load through, with the best aim that there is.
import ./arc { Arc, gravity }
import ./mason { Aim, Grasp, Mason, load_size, max_angle, max_strength, min_angle, min_strength }
import ./obstacle { Obstacle }
import ./throw { Throw, above_hands, catchable, is_on_target, right_of_hands }

spec fn lasts(mason: Mason, aim: Aim, grasp: Grasp, obstacles: List<Obstacle>) -> Bool {
  opaque
  every throws in 0..load_size {
    is_on_target(Throw { arc: mason.throw(aim, throws), tick: 0, grasp, obstacles })
  }
}

pub fn has_a_lasting_aim(mason: Mason, grasp: Grasp, obstacles: List<Obstacle>) -> Bool {
  claim result == any angle in min_angle..=max_angle {
    any strength in min_strength..=max_strength {
      lasts(mason, Aim { angle, strength }, grasp, obstacles)
    }
  }

  for angle in min_angle..=max_angle {
    invariant every flatter in min_angle..angle {
      every strength in min_strength..=max_strength {
        not lasts(mason, Aim { angle: flatter, strength }, grasp, obstacles)
      }
    }

    for strength in min_strength..=max_strength {
      invariant every weaker in min_strength..strength {
        not lasts(mason, Aim { angle, strength: weaker }, grasp, obstacles)
      }

      if is_lasting(mason, Aim { angle, strength }, grasp, obstacles) { return true }
    }
  }

  false
}

// This runs for every aim at each move of a drag, so it flies only those that stand a chance.
fn is_lasting(mason: Mason, aim: Aim, grasp: Grasp, obstacles: List<Obstacle>) -> Bool {
  claim result == lasts(mason, aim, grasp, obstacles)

  (first, last) = (mason.throw(aim, 0), mason.throw(aim, load_size - 1))
  if is_hopeless(first, grasp) or is_hopeless(last, grasp) { return false }

  var throw = Throw { arc: first, tick: 0, grasp, obstacles }
  for throws in reverse 0..load_size {
    throw.arc = mason.throw(aim, throws)
    if not throw.would_arrive() { return false }
  }

  true
}

// Rising takes the same from the square of a brick's speed, whatever its arc. So most throws can be
// ruled out without being flown.
fn is_hopeless(arc: Arc, grasp: Grasp) -> Bool {
  claim if result {
    every throw: Throw {
      if throw.arc == arc and throw.grasp == grasp {
        every age: Int { not catchable(throw, age) }
      }
    }
  }

  prove every throw: Throw {
    every age: Int {
      if catchable(throw, age) { stands_a_chance(throw.arc, throw.grasp) }
    }
  } by {
    caught_stands_a_chance(throw)
  }

  (run, rise) = (grasp.center.x - arc.from.x, grasp.center.y - arc.from.y)
  (reach, limit) = (grasp.reach, grasp.top_speed)

  // It's always too fast, stays under the ring, is too fast even at its top, or slows too soon.
  arc.across > limit
    or arc.up * arc.up < 2 * gravity * (rise - reach)
    or arc.speed_squared(0) - 2 * gravity * (rise + reach) > limit * limit
    or (arc.across >= 0 and arc.across * (arc.up + limit) < gravity * (run - reach))
}

spec fn stands_a_chance(arc: Arc, grasp: Grasp) -> Bool {
  (run, rise) = (grasp.center.x - arc.from.x, grasp.center.y - arc.from.y)
  (reach, limit) = (grasp.reach, grasp.top_speed)
  arc.across <= limit
    and arc.up * arc.up >= 2 * gravity * (rise - reach)
    and arc.across * arc.across + arc.up * arc.up - 2 * gravity * (rise + reach) <= limit * limit
    and (arc.across < 0 or arc.across * (arc.up + limit) >= gravity * (run - reach))
}

proof fn caught_stands_a_chance(throw: Throw) {
  claim every age: Int {
    if catchable(throw, age) { stands_a_chance(throw.arc, throw.grasp) }
  }

  prove every age: Int {
    if catchable(throw, age) { stands_a_chance(throw.arc, throw.grasp) }
  } by {
    if catchable(throw, age) { caught_at(throw, age) }
  }
}

proof fn caught_at(throw: Throw, age: Int) {
  require catchable(throw, age)
  claim stands_a_chance(throw.arc, throw.grasp)

  (arc, grasp) = (throw.arc, throw.grasp)
  climb = arc.up - gravity * age
  each_part_is_within(right_of_hands(throw, age), above_hands(throw, age), grasp.reach)
  each_part_is_within(arc.across, climb, grasp.top_speed)
  prove arc.up * arc.up - climb * climb
    == 2 * gravity * (above_hands(throw, age) + grasp.center.y - arc.from.y)
}

proof fn each_part_is_within(across: Int, up: Int, limit: Size) {
  require across * across + up * up <= limit * limit
  claim -limit <= across <= limit and -limit <= up <= limit
}
