// The marks that help with aiming: each catcher's reach, and each thrower's arc.
import ../game
import ../rules/arc { Arc }
import ../rules/flight { Flight }
import ./frame { Spot, cm }

// A ring is open while its mason is free, and shut while they hold a brick or turn back.
pub view Rings() {
  for i in 1..game.scaffold.masons.size {
    grasp = game.scaffold.masons[i].grasp()
    <circle
      class="ring"
      class.shut={game.relay.hands(i) != :free and not game.relay.is_over()}
      transform="translate({Spot.of(grasp.center).pair()})"
      r={cm(grasp.reach)}
    />
  }
}

pub view Arcs() {
  for i, forecast in game.forecasts key i {
    <g class="arc worker-{game.posts[i].worker.name}"><Path flight={forecast.flight}/></g>
  }
}

const ticks_between_dots = 3
const ticks_past_the_top = 14

// The dots are evenly spaced in time, so they bunch up where the brick is slow. The band is the
// stretch where it's slow enough for the catcher.
view Path(flight: Flight) {
  live arc = flight.throw.arc
  live end = max(flight.age, @arc.peak_age() + ticks_past_the_top)
  live quiet = List.filled_by(@end + 1, age => age).filter(age => flight.throw.is_slow(age))

  if not @quiet.is_empty() {
    <path class="quiet" class.good={flight.outcome == :caught} d={line_through(@arc, @quiet)}/>
  }
  for age in 0..=@end by ticks_between_dots {
    <circle
      class="dot"
      class.beyond={age > flight.age}
      transform="translate({Spot.of(@arc.at(age)).pair()})"
    />
  }
}

pub fn line_through(arc: Arc, ages: [Int]) -> Text {
  "M" + ages.map(age => Spot.of(arc.at(age)).pair()).join("L")
}
