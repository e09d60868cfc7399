// One brick on its way from one mason to the next, a tick at a time.
import ./arc { Point }
import ./cause { Cause, Hands, diagnose, explains }
import ./throw { Throw, catchable, lost_is_final, strikes_a_beam, within_reach }

pub type Outcome = flying | caught | dropped(Cause)

// `missed_by` is what the catcher's hands were doing when they last let this brick go by.
pub type Flight {
  pub readonly throw: Throw,
  pub readonly age: Size = 0,
  pub readonly outcome: Outcome = :flying,
  pub readonly missed_by: Hands? = none,
}
  claim @throw.arc.across > 0
  // A brick is only caught within reach and slow, and every drop has a label that's true of it.
  claim if @outcome == :caught { @age > 0 and catchable(@throw, @age) }
  claim if @outcome is :dropped(cause) { explains(cause, @throw, @age, @missed_by) }
  claim if @outcome is :dropped(_) { @throw.is_blocked(@age) or @throw.is_lost(@age) }
  // No brick flies on, or is caught, once it has hit something or is lost.
  claim every age in 1..@age { not @throw.is_blocked(age) and not @throw.is_lost(age) }
  claim if @age > 0 and @outcome is not :dropped(_) { not @throw.is_blocked(@age) }
  claim if @age > 0 and @outcome == :flying { not @throw.is_lost(@age) }
  claim if @outcome is not :dropped(_) {
    every age in 1..=@age { not strikes_a_beam(@throw, age) }
  }
  claim @missed_by != :free
  claim if @missed_by is not none {
    any age in 1..=@age { catchable(@throw, age) }
  }
  claim if @missed_by is none and @outcome == :flying {
    every age in 1..=@age { not catchable(@throw, age) }
  }

pub fn Flight.new(throw: Throw) -> Flight {
  proved require throw.arc.across > 0

  Flight { throw }
}

pub fn Flight.position(self) -> Point { @throw.arc.at(@age) }

pub fn Flight.tick(self) -> Int { @throw.tick + @age }

// Moves the brick on by a tick, toward a catcher whose hands are as given.
pub fn Flight.advance(edit self, hands: Hands) {
  proved require @outcome == :flying
  spec has_chance =
    catchable(old @throw, old @age + 1) and not (old @throw).is_blocked(old @age + 1)
  claim @age == old @age + 1 and identical(@throw, old @throw)
  claim (@outcome == :caught) == (has_chance and hands == :free)
  claim @missed_by == if has_chance and hands != :free { some(hands) } else { old @missed_by }

  @age += 1
  is_blocked = @throw.is_blocked(@age)
  if not is_blocked and @throw.is_catchable(@age) {
    if hands == :free {
      @outcome = :caught
      return
    }

    @missed_by = hands
  }

  if is_blocked or @throw.is_lost(@age) { @outcome = :dropped(diagnose(@throw, @age, @missed_by)) }
}

// Flies a throw to its end, toward a catcher who is free all the while.
pub fn rehearse(throw: Throw) -> Flight {
  proved require throw.arc.across > 0

  var flight = Flight(throw)
  while flight.outcome == :flying { flight.advance(:free) }
  flight
}

// A brick that hit nothing is given up only once it can never come within reach.
pub proof fn none_is_given_up_early(flight: Flight, later: Int) {
  require flight.outcome is :dropped(_) and not flight.throw.is_blocked(flight.age)
  require later >= flight.age
  claim not within_reach(flight.throw, later)

  lost_is_final(flight.throw, flight.age, later)
}
