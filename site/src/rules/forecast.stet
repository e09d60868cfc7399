// What the player is told about a throw before the load starts. It's only about the first brick,
// thrown by a fresh arm to free hands, so tiring and timing are left for the load to show.
import ./flight { Flight, rehearse }
import ./mason { Aim }
import ./scaffold { Scaffold }
import ./throw { Throw }

// `flight` leaves out any bell, since where that will be depends on the pace.
pub data Forecast { flight: Flight, risks_bell: Bool }

pub fn Forecast.of(scaffold: Scaffold, thrower: Int, aim: Aim) -> Forecast {
  throw = scaffold.throw(thrower, aim)
  beams = throw.obstacles.filter(obstacle => obstacle is :beam(_))
  flight = rehearse(Throw { ..throw, obstacles: beams })
  Forecast { flight, risks_bell: crosses_a_swing(throw, flight.age) }
}

fn crosses_a_swing(throw: Throw, end: Int) -> Bool {
  for obstacle in throw.obstacles {
    :bell(bell) = obstacle else continue
    for age in 1..=end {
      if (2 * bell.swing_ticks).any_below(tick => obstacle.touches(throw.arc.at(age), tick)) {
        return true
      }
    }
  }

  false
}
