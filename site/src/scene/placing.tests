import ../rules/flight { Flight }
import ../rules/job { Job }
import ../rules/mason { Aim, max_angle, max_strength, min_angle, min_strength }
import ../rules/playback { Playback }
import ../rules/brick { Pass }
import ../rules/solutions { plan_of, played }

test "no two bricks share a place in the wall, and it's built from the bottom up" {
  for later in 1..20 {
    for earlier in 0..later {
      (a, b) = (wall_slot(earlier), wall_slot(later))
      expect b.y <= a.y - brick_height or (b.y == a.y and b.x >= a.x + brick_width)
    }
  }
}

test "a dropped brick falls, and so keeps its label, until it reaches the ground" {
  // The first is lost at tick 167, at the top of its arc, 4.65 m up. That's a fall of 48.4 ticks.
  :dropped(drop) = played(:porch, Job.porch.starting_plan()).bricks[0] else panic("it was laid")
  (spot, has_landed) = debris(drop, 215.0)
  expect not has_landed and -brick_height < spot.y < 0.0
  expect debris(drop, 216.0).1
}

test "every brick that Hob throws past Agnes on the transept lands on his side of the post" {
  relay = played(:transept, plan_of([(60, 85), (68, 66), (70, 83)], 24))
  for brick in relay.bricks {
    :dropped(drop) = brick else panic("it was laid")
    (spot, has_landed) = debris(drop, F64(relay.now + 100))
    expect has_landed and spot.x + brick_width / 2.0 < 415.0
  }
}

// A catcher with full hands drops every throw, and a fresh arm's goes the highest.
test "any throw that ends a load has landed before the picture stops" {
  set_time_limit(120s)
  job = each(Job.all)
  scaffold = job.scaffold()
  playback = Playback(scaffold, job.starting_plan())
  runs_on = playback.end() - playback.outcome.now
  for thrower in 0..scaffold.throwers() {
    for angle in min_angle..=max_angle {
      for strength in min_strength..=max_strength {
        var flight = Flight(scaffold.throw(thrower, Aim { angle, strength }))
        while flight.outcome == :flying { flight.advance(:full) }
        :dropped(cause) = flight.outcome else panic("full hands caught it")
        drop = Drop(Pass { brick: 19, thrower, flight }, cause)
        expect debris(drop, F64(flight.tick() + runs_on)).1
      }
    }
  }
}
