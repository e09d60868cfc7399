// A throw at a catcher, and the facts about each moment of its path.
import ./arc { Arc, gravity }
import ./mason { Grasp }
import ./obstacle { Obstacle, in_contact }

// Nothing that a mason can throw stays up for this long.
pub const longest_flight = 250

// `earlier_arcs` are the thrower's other throws so far in this load, from a fresh arm's onward.
// `later_arcs` are the ones that would follow through a twentieth, whether or not they're made.
pub data Throw {
  arc: Arc,
  earlier_arcs: List<Arc> = [],
  later_arcs: List<Arc> = [],
  tick: Int,
  grasp: Grasp,
  obstacles: List<Obstacle>,
}

// Claims use these words. They work from the laws of motion, apart from the code that they judge.
pub spec fn right_of_hands(throw: Throw, age: Int) -> Int {
  throw.arc.from.x + throw.arc.across * age - throw.grasp.center.x
}

pub spec fn above_hands(throw: Throw, age: Int) -> Int {
  throw.arc.from.y + throw.arc.up * age - gravity * age * age / 2 - throw.grasp.center.y
}

pub spec fn within_reach(throw: Throw, age: Int) -> Bool {
  opaque
  (x, y) = (right_of_hands(throw, age), above_hands(throw, age))
  x * x + y * y <= throw.grasp.reach * throw.grasp.reach
}

pub spec fn slow_enough(throw: Throw, age: Int) -> Bool {
  opaque
  (x, y) = (throw.arc.across, throw.arc.up - gravity * age)
  x * x + y * y <= throw.grasp.top_speed * throw.grasp.top_speed
}

pub spec fn catchable(throw: Throw, age: Int) -> Bool {
  within_reach(throw, age) and slow_enough(throw, age)
}

// The bell is taken where it is at that moment of the load.
pub spec fn strikes(throw: Throw, age: Int, obstacle: Obstacle) -> Bool {
  x = throw.grasp.center.x + right_of_hands(throw, age)
  y = throw.grasp.center.y + above_hands(throw, age)
  in_contact(obstacle, x, y, throw.tick + age)
}

pub spec fn strikes_a_beam(throw: Throw, age: Int) -> Bool {
  any obstacle in throw.obstacles { obstacle is :beam(_) and strikes(throw, age, obstacle) }
}

pub fn Throw.is_in_reach(self, age: Int) -> Bool {
  claim result == within_reach(self, age)

  @arc.at(age).distance_squared(@grasp.center) <= @grasp.reach * @grasp.reach
}

pub fn Throw.is_slow(self, age: Int) -> Bool {
  claim result == slow_enough(self, age)

  @arc.speed_squared(age) <= @grasp.top_speed * @grasp.top_speed
}

pub fn Throw.is_catchable(self, age: Int) -> Bool { @is_in_reach(age) and @is_slow(age) }

// In the yard, a timber and the bell may overlap. A brick that touches both has hit the bell.
pub fn Throw.obstacle_at(self, age: Int) -> Obstacle? {
  claim match result {
    some(struck) => @obstacles.has(struck) and strikes(self, age, struck)
    none => every obstacle in @obstacles { not strikes(self, age, obstacle) }
  }

  claim if result is some(:beam(_)) {
    every obstacle in @obstacles { obstacle is :beam(_) or not strikes(self, age, obstacle) }
  }

  (brick, tick) = (@arc.at(age), @tick + age)
  first = try @obstacles.first_where(obstacle => obstacle.touches(brick, tick))
  @obstacles.first_where(obstacle => obstacle is :bell(_) and obstacle.touches(brick, tick))
    else first
}

pub fn Throw.is_blocked(self, age: Int) -> Bool {
  claim result == any obstacle in @obstacles { strikes(self, age, obstacle) }

  @obstacle_at(age) is not none
}

// Whether the brick is beyond the catcher's reach, or is below it and falling.
pub fn Throw.is_lost(self, age: Int) -> Bool {
  spec is_beyond = right_of_hands(self, age) > @grasp.reach
  spec is_sinking = above_hands(self, age) < -@grasp.reach and @arc.up <= gravity * age
  claim result == (is_beyond or is_sinking)

  brick = @arc.at(age)
  brick.x > @grasp.center.x + @grasp.reach
    or (@arc.climb(age) <= 0 and brick.y < @grasp.center.y - @grasp.reach)
}

// A brick is never given up for lost while it could still come within reach.
pub proof fn lost_is_final(throw: Throw, age: Int, later: Int) {
  require throw.arc.across >= 0 and age <= later and throw.is_lost(age)
  claim not within_reach(throw, later)

  is_farther_than(right_of_hands(throw, later), above_hands(throw, later), throw.grasp.reach)
}

proof fn is_farther_than(across: Int, up: Int, reach: Size) {
  require across > reach or up < -reach
  claim across * across + up * up > reach * reach
}

// Whether a free catcher would get this throw, with the bell out of the way. The bell is left out
// since where it happens to be says nothing about the aim or the arm.
pub spec fn is_on_target(throw: Throw) -> Bool {
  any age: Int {
    age >= 1
      and catchable(throw, age)
      and (every before in 1..=age { not strikes_a_beam(throw, before) })
      and (every before in 1..age { not throw.is_lost(before) })
  }
}

// Whether the same aim was on target before the arm had tired this much.
pub spec fn was_on_target_earlier(throw: Throw) -> Bool {
  any arc in throw.earlier_arcs { is_on_target(Throw { ..throw, arc }) }
}

// Whether the aim was on target earlier, and won't be from this throw on.
pub spec fn has_worn_out(throw: Throw) -> Bool {
  was_on_target_earlier(throw)
    and not is_on_target(throw)
    and every arc in throw.later_arcs { not is_on_target(Throw { ..throw, arc }) }
}

fn Throw.hits_a_beam(self, age: Int) -> Bool {
  claim result == strikes_a_beam(self, age)

  @obstacles.any(obstacle => obstacle is :beam(_) and obstacle.touches(@arc.at(age), @tick + age))
}

pub fn Throw.would_arrive(self) -> Bool {
  claim result == is_on_target(self)

  var age = 1
  while not @hits_a_beam(age) {
    invariant age >= 1
    invariant every before in 1..age {
      not catchable(self, before) and not strikes_a_beam(self, before) and not @is_lost(before)
    }

    if @is_catchable(age) { return true }
    if @is_lost(age) { return false }
    age += 1
  }

  false
}

pub fn Throw.would_arrive_fresher(self) -> Bool {
  claim result == was_on_target_earlier(self)

  @earlier_arcs.any(arc => Throw { ..copy self, arc }.would_arrive())
}

pub fn Throw.is_worn_out(self) -> Bool {
  claim result == has_worn_out(self)

  @would_arrive_fresher()
    and not @would_arrive()
    and not @later_arcs.any(arc => Throw { ..copy self, arc }.would_arrive())
}
