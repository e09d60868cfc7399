import ../fixtures/layouts { Sketch, rough_aim, tallest, tallest_plan }
import ../fixtures/plans { plan_of, played }
import ../rules/brick { Pass }
import ../rules/fall { landing_tick }
import ../rules/flight { Flight }
import ../rules/job { Job }
import ../rules/layout { Layout, Timber }
import ../rules/mason { Aim, max_angle, max_strength, min_angle, min_strength }
import ../rules/playback { Playback }
import ../rules/scaffold { Pace, Plan }
import ../rules/throw { Throw }

test "no two bricks share a place in the wall, and it's built from the bottom up" {
  for later in 1..20 {
    for earlier in 0..later {
      (a, b) = (wall_slot(earlier), wall_slot(later))
      expect b.y <= a.y - brick_height or (b.y == a.y and b.x >= a.x + brick_width)
    }
  }
}

test "a dropped brick falls, and so keeps its label, until it reaches the ground" {
  // The first is lost at tick 167, at the top of its arc, 4.65 m up. That's a fall of 48.4 ticks.
  :dropped(drop) =
    played(Job.porch.scaffold(), Job.porch.starting_plan()).bricks[0] else panic("it was laid")
  (spot, has_landed) = debris(drop, 215.0)
  expect not has_landed and -brick_height < spot.y < 0.0
  expect debris(drop, 216.0).1
}

test "every brick that Hob throws past Agnes on the transept lands on his side of the post" {
  relay = played(Job.transept.scaffold(), plan_of([(60, 85), (68, 66), (70, 83)], 24))
  for brick in relay.bricks {
    :dropped(drop) = brick else panic("it was laid")
    (spot, has_landed) = debris(drop, F64(relay.now + 100))
    expect has_landed and spot.x + brick_width / 2.0 < 415.0
  }
}

// A catcher with full hands drops every throw.
fn unwanted(throw: Throw, thrower: Size) -> Drop {
  var flight = Flight(throw)
  while flight.outcome == :flying { flight.advance(:full) }
  :dropped(cause) = flight.outcome else panic("full hands caught it")
  Drop(Pass { brick: 19, thrower, flight }, cause)
}

// A fresh arm's throw goes the highest.
test "any throw that ends a load has landed before the picture stops" {
  set_time_limit(120s)
  job = each(Job.all)
  scaffold = job.scaffold()
  playback = Playback(scaffold, job.starting_plan())
  runs_on = playback.end() - playback.outcome.now
  for thrower in 0..scaffold.throwers() {
    for angle in min_angle..=max_angle {
      for strength in min_strength..=max_strength {
        drop = unwanted(scaffold.throw(thrower, Aim { angle, strength }), thrower)
        expect debris(drop, F64(drop.pass.flight.tick() + runs_on)).1
        expect landing_tick(drop.pass.flight) <= drop.pass.flight.tick() + 105
      }
    }
  }
}

fn is_drawn_at(drop: Drop, tick: Int, x: F64, y: F64) -> Bool {
  (spot, has_landed) = debris(drop, F64(tick))
  not has_landed and (spot.x - x).abs() < 0.01 and (spot.y - y).abs() < 0.01
}

// Follows the throw from the mason's hands, whenever it was lost, and expects the picture to agree.
// Returns whether the brick met something after it was lost.
fn expect_true_fall(drop: Drop, runs_on: Int) -> Bool {
  (flight, arc) = (drop.pass.flight, drop.pass.flight.throw.arc)
  expect debris(drop, F64(flight.tick() + runs_on)).1

  var age = 1
  while not flight.throw.is_blocked(age) and arc.at(age + 1).y > 0 { age += 1 }
  (tick, spot) = (flight.throw.tick + age, Spot.of(arc.at(age)))
  expect is_drawn_at(drop, tick, spot.x, spot.y)
  if not flight.throw.is_blocked(age) { return false }

  // It comes back and down at a quarter of its speed, and nothing else turns it.
  var x = spot.x, y = spot.y, sinking = cm(arc.climb(age)).abs() / 4.0
  for later in 1..runs_on {
    x -= cm(arc.across) / 4.0
    y += sinking + cm(gravity) / 2.0
    sinking += cm(gravity)
    if y > -0.01 { break }
    expect is_drawn_at(drop, tick + later, x, y)
  }

  age > flight.age
}

// Each aim is tried three times, with its own tiredness and at its own moment in the bell's swing.
test "any dropped brick keeps to its arc until it meets something, bounces once, and lands in time" {
  set_time_limit(120s)
  job = each(Job.transept, Job.belfry, Job.spire)
  scaffold = job.scaffold()
  playback = Playback(scaffold, job.starting_plan())
  runs_on = playback.end() - playback.outcome.now
  var late_bounces = 0
  for thrower in 0..scaffold.throwers() {
    for angle in min_angle..=max_angle {
      for strength in min_strength..=max_strength {
        for turn in 0..3 {
          (throws, tick) =
            ((angle + 3 * strength + 7 * turn) % 20, 7 * angle + 13 * strength + 37 * turn)
          throw =
            scaffold.throw(thrower, Aim { angle, strength }, earlier_throws: throws, tick: tick)
          if expect_true_fall(unwanted(throw, thrower), runs_on) { late_bounces += 1 }
        }
      }
    }
  }

  expect late_bounces > 50
}

// Returns how long the picture runs on after the load.
fn expect_all_to_land(layout: Layout, plan: Plan) -> Int {
  playback = Playback(layout.scaffold(), plan)
  for brick in playback.outcome.bricks {
    :dropped(drop) = brick else continue
    _ = expect_true_fall(drop, playback.end() - drop.pass.flight.tick())
  }

  playback.end() - playback.outcome.now
}

test "the picture waits for a fall from the tallest scaffold, and longer if it bounces on the way" {
  plan = tallest_plan(osberts_aim: (65, 100))
  straight = expect_all_to_land(tallest(), plan)
  timber = Timber { x: 1700, y: 700, width: 200, height: 200 }
  expect 105 < straight < expect_all_to_land(Layout { ..tallest(), timbers: [timber] }, plan)
}

test "on any layout, every fall is drawn truly, and has landed when the picture stops" (
  sketch: Sketch,
  pace: Pace,
  last_aim: Aim,
) {
  set_time_limit(120s)
  layout = sketch.layout()
  var aims = layout.stands.map(stand => rough_aim(stand.step))
  aims[aims.size - 1] = last_aim
  _ = expect_all_to_land(layout, Plan { aims, pace })
}
