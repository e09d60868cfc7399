// Whether a thrower could see a whole load through, with the best aim that there is.
import ./arc { Arc, gravity }
import ./mason { Aim, Grasp, Mason, load_size, max_angle, max_strength, min_angle, min_strength }
import ./obstacle { Obstacle }
import ./throw { Throw, catchable, is_on_target }

spec fn lasts(mason: Mason, aim: Aim, grasp: Grasp, obstacles: List<Obstacle>) -> Bool {
  every throws in 0..load_size {
    is_on_target(Throw { arc: mason.throw(aim, throws), tick: 0, grasp, obstacles })
  }
}

pub fn has_a_lasting_aim(mason: Mason, grasp: Grasp, obstacles: List<Obstacle>) -> Bool {
  claim result == any angle in min_angle..=max_angle {
    any strength in min_strength..=max_strength {
      lasts(mason, Aim { angle, strength }, grasp, obstacles)
    }
  }

  for angle in min_angle..=max_angle {
    for strength in min_strength..=max_strength {
      if is_lasting(mason, Aim { angle, strength }, grasp, obstacles) { return true }
    }
  }

  false
}

// This runs for every aim at each move of a drag, so it flies only those that stand a chance.
fn is_lasting(mason: Mason, aim: Aim, grasp: Grasp, obstacles: List<Obstacle>) -> Bool {
  claim result == lasts(mason, aim, grasp, obstacles)

  (first, last) = (mason.throw(aim, 0), mason.throw(aim, load_size - 1))
  if is_hopeless(first, grasp) or is_hopeless(last, grasp) { return false }

  var throw = Throw { arc: first, tick: 0, grasp, obstacles }
  for throws in reverse 0..load_size {
    throw.arc = mason.throw(aim, throws)
    if not throw.would_arrive() { return false }
  }

  true
}

// Rising takes the same from the square of a brick's speed, whatever its arc. So most throws can be
// ruled out without being flown.
fn is_hopeless(arc: Arc, grasp: Grasp) -> Bool {
  (run, rise) = (grasp.center.x - arc.from.x, grasp.center.y - arc.from.y)
  (reach, limit) = (grasp.reach, grasp.top_speed)

  // It's always too fast, stays under the ring, is too fast even at its top, or slows too soon.
  arc.across > limit
    or arc.up * arc.up < 2 * gravity * (rise - reach)
    or arc.speed_squared(0) - 2 * gravity * (rise + reach) > limit * limit
    or (arc.across >= 0 and arc.across * (arc.up + limit) < gravity * (run - reach))
}
